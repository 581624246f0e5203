// Checking at the door whether someone may shop. It says yes or no, and never why.
import server/backend { Now, User }
import ./access
import ./account
import ./replay
import ./standing
import ./state { State }

pub data Shopper { key number: Int, name: Text, may_shop: Bool }

export query look_up(user: User, db: State, now: Now, search: Text) -> List<Shopper> {
  // Each answer is about a current member, and is what their standing says today.
  claim if succeeds {
    every shopper in result {
      any id: Text {
        db.memberships.row(id) is some(membership)
          and membership.number == shopper.number
          and not membership.has_left
          and shopper.may_shop
            == standing.on(replay.history_of(db, id), db.wall_time(now).day).may_shop()
      }
    }
  }

  today = db.wall_time(now).day
  access.members_matching(db, access.asking(user), search).map(((id, membership)) => Shopper {
    number: membership.number,
    name: account.name_of(db, id),
    may_shop: standing.on(replay.history_of(db, id), today).may_shop(),
  })
}
