// The co-op's name and time zone, which coordinators set.
import calls { Edit }
import tzdata
import server/backend { Staff }
import ./holds
import ./state { Coop, State, Title }

pub data Details { name: Title, zone: Text? }

fn details_of(coop: Coop) -> Details { Details { name: coop.name, zone: coop.zone } }

export query details(_: Staff, db: State) -> Details { details_of(db.coop) }

export query zones(_: Staff) -> List<Text> { tzdata.names() }

export mutation update(_: Staff, edit db: State, change: Edit<Details>) -> Details {
  wanted = change.over(details_of(db.coop))
  zone = wanted.zone else ""
  if tzdata.load(zone) is none { fail calls.invalid("Choose a time zone from the list.") }

  is_new_zone = zone != db.coop.zone
  db.coop = Coop { name: wanted.name, zone }
  if is_new_zone { holds.follow_zone(edit db) }
  details_of(db.coop)
}
