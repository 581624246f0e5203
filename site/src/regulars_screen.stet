// The coordinators' list of regulars, by slot.
import fields
import locale
import time
import extra/data_table { DataTable }
import ../../share/days
import ../../src/slots { ListedSlot, Posting }
import ./layout { Shell }

view RegularsScreen() at "/regulars" in Shell {
  live all = await Server.slots.list()
  live gaps = @all.sum(slot => slot.dates.count(date => date.posting is :missing))

  <title>"Regulars"</title>
  <header>
    <hgroup>
      <h1>"Regulars"</h1>
      <p>
        "Each slot comes round every four weeks. When places are short, those listed first get them."
      </p>
    </hgroup>
    <a class="button" href="/shifts/new">"Post a shift"</a>
  </header>
  if @gaps > 0 {
    <p class="alert warning">
      "{@gaps.with_noun("date", "dates")} in the next eight weeks {if @gaps == 1 { "has" } else { "have" }} no shift posted."
    </p>
  }
  <SlotTable all={@all}/>
}

// What the table sorts and searches by. `at` is the slot's position.
data Row { at: Int, title: Text, when: Text, names: Text, next: time.Date }

Row is fields.Fields

view SlotTable(all: List<ListedSlot>) {
  live rows = List.filled_by(all.size, at => row_of(at, all[at]))
  live columns = [
    data_table.column("title", "Job"),
    data_table.column("when", "When", sortable: false),
    data_table.column("names", "Regulars", sortable: false),
    data_table.column("next", "Next eight weeks", searchable: false),
  ]
  live table = data_table.table(@rows, row => "{row.at}", @columns, default_sort: "next")

  <DataTable table={@table} label="Regulars by slot" empty="Nobody has a regular shift yet.">
    view cell(row, field) {
      slot = all.get(row.at) else return
      match field {
        "names" => <div>
          for regular in slot.regulars {
            <div>
              <a href="/members/{regular.id}">{regular.name}</a>
              <span class="muted">" #{regular.number}"</span>
            </div>
          }
        </div>
        "next" => <div>
          for date in slot.dates {
            <div>
              "{days.brief(date.day)} "
              if flag(date.posting) is some(text) { <span class="badge warning">{text}</span> }
            </div>
          }
        </div>
        else => "{@table.cell_text(row, field)}"
      }
    }
  </DataTable>
}

fn row_of(at: Int, slot: ListedSlot) -> Row {
  Row {
    at,
    title: slot.title,
    when: "{days.weekday(slot.next.day)} at {locale.time(slot.next.starts)}",
    names: slot.regulars.map(it => "{it.name} #{it.number}").join(" "),
    next: days.to_date(slot.next.day),
  }
}

table flag(posting: Posting) -> Str? {
  :posted     => none
  :called_off => "Called off"
  :missing    => "No shift posted"
}
