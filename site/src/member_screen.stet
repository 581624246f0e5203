// One member's record, as a coordinator sees it.
import ../../share/days
import ../../src/account
import ../../src/records
import ./cycle_strip { CycleStrip }
import ./layout { Shell }
import ./member_dialogs { ExcuseButton, StartDialog }
import ./reasons { Reasons }
import ./regular_shift { RegularSection }
import ./standing_card { StandingCard }
import ./upcoming_shifts { UpcomingShifts }

view MemberScreen(id: Text) at "/members/{id}" in Shell {
  live record = await Server.records.of_member(id)
  live me = await Server.account.me()
  live may_change = @me.is_coordinator and @me.id != id
  var is_moving = false

  <title>{@record.name}</title>
  <header>
    <hgroup>
      <h1>{@record.name}</h1>
      <p>"Member #{@record.number}, since {days.with_year(@record.started)}"</p>
    </hgroup>
    if @may_change {
      <button on.click={@is_moving = true}>"Move start date"</button>
    }
  </header>
  if @is_moving {
    <StartDialog record={@record} on.close={@is_moving = false}/>
  }
  <StandingCard record={@record}>
    if @record.advice.offers_coordinator_a_shift {
      <a class="button" href="/shifts">"Find a shift"</a>
    }
  </StandingCard>
  <CycleStrip cycles={@record.cycles} today={@record.today}>
    view extra(cycle) {
      if @may_change { <ExcuseButton member_id={id} cycle={cycle}/> }
    }
  </CycleStrip>
  <div class="record">
    <UpcomingShifts record={@record}/>
    <RegularSection regular={@record.regular}/>
    <Reasons record={@record}/>
  </div>
}
