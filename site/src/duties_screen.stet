// The shifts that a squad leader or a coordinator has to take attendance for.
import ../../src/duties { Duty }
import ./layout { Shell }
import ./shift_parts { DateTile, TimeAndLeader }

view DutiesScreen() at "/attendance" in Shell {
  live duties = await Server.duties.list()

  <title>"Attendance"</title>
  <hgroup>
    <h1>"Attendance"</h1>
    <p>"A shift counts toward a member's standing once it's marked."</p>
  </hgroup>
  <DutyList
    id="to-mark"
    title="Waiting for marks"
    all={@duties.to_mark}
    empty="You're all caught up."
  />
  <div class="columns">
    <DutyList
      id="upcoming"
      title="The next two weeks"
      all={@duties.upcoming}
      empty="Nothing is coming up."
    />
    <DutyList
      id="marked"
      title="The last two weeks"
      all={@duties.marked}
      empty="Nothing has been marked."
    />
  </div>
}

view DutyList(title: Str, all: [Duty], empty: Str, ...section) {
  <section ...>
    <h2>{title}</h2>
    if all.is_empty() { <p class="empty">{empty}</p> }
    <ul class="list">
      for duty in all key duty.shift.id {
        <li>
          <DateTile day={duty.shift.span.day}/>
          <div>
            <a href="/shifts/{duty.shift.id}"><b>{duty.shift.title}</b></a>
            <TimeAndLeader shift={duty.shift}/>
          </div>
          if duty.is_due {
            <span class="badge warning">"{duty.unmarked} of {duty.signed_up} to mark"</span>
          } else {
            <span class="badge">"{duty.signed_up} signed up"</span>
          }
        </li>
      }
    </ul>
  </section>
}
