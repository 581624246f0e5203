// One member's record, as a coordinator sees it.
import ../../share/days
import ../../src/records
import ./cycle_strip { CycleStrip }
import ./layout { Shell }
import ./reasons { Reasons }
import ./standing_card { StandingCard }
import ./upcoming_shifts { UpcomingShifts }

view MemberScreen(id: Text) at "/members/{id}" in Shell {
  live record = await Server.records.of_member(id)

  <title>{@record.name}</title>
  <header>
    <hgroup>
      <h1>{@record.name}</h1>
      <p>"Member #{@record.number}, since {days.with_year(@record.started)}"</p>
    </hgroup>
  </header>
  <StandingCard record={@record}/>
  <CycleStrip cycles={@record.cycles}/>
  <div class="columns">
    <Reasons record={@record}/>
    <UpcomingShifts all={@record.upcoming}/>
  </div>
}
