// The coordinators' view of all the members, and of who is waiting to be one.
import locale
import extra/data_table { DataTable, FilterOption }
import ../../share/days
import ../../src/overview { Overview, Row, Status }
import ../../src/roster
import ./layout { Shell }
import ./newcomers { Newcomers }
import ./statuses { label, tint }

view MembersScreen() at "/members" in Shell {
  live overview = await Server.overview.everyone()
  live waiting = await Server.roster.newcomers()

  <title>"Members"</title>
  <header>
    <h1>"Members"</h1>
    <a class="button" href="/regulars">"Regulars"</a>
    <a class="button" href="/people">"Invitations and roles"</a>
  </header>
  <dl class="stats">
    for status in [Status.good, :makeup_booked, :owes, :suspended] key status {
      <div class={tint(status)}>
        <dt>{label(status)}</dt>
        <dd>"{@overview.rows.count(row => row.status == status)}"</dd>
      </div>
    }
  </dl>
  <div class="columns">
    <MakeupLine overview={@overview}/>
    <Newcomers all={@waiting} today={@overview.today}/>
  </div>
  <section>
    <h2>"Everyone"</h2>
    <MemberTable rows={@overview.rows}/>
  </section>
}

view MakeupLine(overview: Overview) {
  live line = overview.rows.filter(row => row.is_in_line).sorted_by(row => row.due)
  live free = overview.free_kept_places

  <section id="line">
    <h2>"Nearest suspension"</h2>
    <p class={if @free < @line.size { "alert warning" } else { "muted" }}>
      "{@free.with_noun("kept place is", "kept places are")} free in the next eight weeks, and "
      "{@line.size.with_noun("member needs", "members need")} one."
    </p>
    <ol class="list">
      for row in @line {
        deadline = days.from_date(row.due)
        <li>
          <div>
            <a href="/members/{row.id}">{row.name}</a>
            <small>"Deadline {days.short(deadline)}"</small>
          </div>
          <span class="pill warning-tint">{time_left(deadline - overview.today)}</span>
        </li>
      }
    </ol>
  </section>
}

fn time_left(count: Int) -> Text {
  if count == 0 { "Last day" } else { "{count.with_noun("day", "days")} left" }
}

view MemberTable(rows: List<Row>) {
  live options = Status.all.map(status => FilterOption { value: status.name, label: label(status) })
  live columns = [
    data_table.column("name", "Name", also_shows: ["number"]),
    data_table.column("status", "Standing", filter: true, options: @options),
    data_table.column("due", "Due by", searchable: false),
    data_table.column("next_shift", "Next shift", searchable: false),
    data_table.column("shifts_owed", "Overdue", numeric: true, searchable: false),
  ]
  live table = data_table.table(rows, row => row.id, @columns, default_sort: "name")

  <DataTable table={@table} label="Members" empty="Nobody has been enrolled yet.">
    view cell(row, field) {
      match field {
        "name" => <span>
          <a class="row-link" href="/members/{row.id}">{row.name}</a>
          <span class="muted">" #{row.number}"</span>
        </span>
        "status" => <span class="pill {tint(row.status)}">{label(row.status)}</span>
        "due" => if row.status is :left { "–" } else { "{locale.date(row.due)}" }
        "next_shift" => "{row.next_shift.map(date => locale.date(date)) else "–"}"
        else => "{@table.cell_text(row, field)}"
      }
    }
  </DataTable>
}
