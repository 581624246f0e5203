// The first screen, which for a member is their own record.
import ../../share/days
import ../../src/account
import ../../src/records { Record }
import ./cycle_strip { CycleStrip }
import ./house_rules { HouseRules }
import ./layout { Shell }
import ./office { MarksReminder, NewcomersReminder, Office }
import ./reasons { Reasons }
import ./regular_shift { RegularSection }
import ./standing_card { StandingCard }
import ./upcoming_shifts { UpcomingShifts }

view HomeScreen() at "/" in Shell {
  live me = await Server.account.me()
  live mine = await Server.records.mine()

  <title>{@me.coop_name}</title>
  <hgroup>
    <h1>"Welcome, {@me.name}"</h1>
    if @mine is some(record) {
      <p>"Member #{record.number}, since {days.with_year(record.started)}"</p>
    }
  </hgroup>
  if @me.is_leader { <MarksReminder/> }
  if @me.is_coordinator { <NewcomersReminder/> }
  match @mine {
    some(record) => <OwnRecord record={record}/>
    none if @me.is_coordinator => <Office me={@me}/>
    none => <NotEnrolled/>
  }
}

view OwnRecord(record: Record) {
  <StandingCard record={record}>
    if record.advice.offers_member_a_shift {
      <a class="button primary" href="/shifts?only_free=true">"Find a shift"</a>
    }
  </StandingCard>
  <CycleStrip cycles={record.cycles} today={record.today}/>
  <div class="record">
    <UpcomingShifts record={record}/>
    <RegularSection regular={record.regular}/>
    <Reasons record={record}/>
    <section><h2>"How it works"</h2><HouseRules/></section>
  </div>
}

view NotEnrolled() {
  <p class="alert">
    "Your account is ready. Once a coordinator has enrolled you, you can shop and sign up for shifts."
  </p>
  <section><h2>"How it works"</h2><HouseRules/></section>
}
