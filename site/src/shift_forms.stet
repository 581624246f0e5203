// A coordinator's forms for posting a shift and editing one.
import editing { Draft }
import router
import time
import widgets/dialog { Dialog }
import widgets/toasts
import ../../share/days
import ../../src/account
import ../../src/shifts { Details, Leader, Posted, When }
import ./layout { Field, Shell }
import ./regular_shift

view PostScreen() at "/shifts/new" in Shell {
  live me = await Server.account.me()
  live leaders = await Server.shifts.leaders()
  var draft = Draft<Details>.blank()
  var unread: (Posted, time.Date)? = none

  // A toast wouldn't stay long enough to read who was left out.
  fn post(details: Details, when: When) {
    posted = await Server.shifts.post(details, when)
    if posted.regulars.left_out.is_empty() {
      toasts.show(summary(posted), kind: :success)
      router.push("/shifts?from={when.date}")
    } else {
      @unread = (posted, when.date)
    }
  }

  <title>"Post a shift"</title>
  <h1>"Post a shift"</h1>
  <form
    class="card form-card"
    edits={edit @draft}
    key={1}
    on.submit={
      await post(form)
      form.reset()
    }
  >
    <DetailFields details={edit @draft} leaders={@leaders}/>
    <WhenFields tomorrow={days.to_date(@me.today + 1)}/>
    <footer>
      <button type="button" on.click={router.push("/shifts")}>"Cancel"</button>
      <button class="primary">"Post"</button>
    </footer>
  </form>
  if @unread is some((posted, date)) {
    <LeftOutDialog posted={posted} on.close={router.push("/shifts?from={date}")}/>
  }
}

fn summary(posted: Posted) -> Text {
  held = posted.regulars.held.with_noun("place was", "places were")
  "Posted {posted.ids.size.with_noun("shift", "shifts")}. {held} held for regulars."
}

view LeftOutDialog(posted: Posted, on.close) {
  <Dialog aria-label="Regulars who were left out" on.close={on.close()}>
    <h2>"Not every regular has a place"</h2>
    <p>{summary(posted)}</p>
    <ul class="list">
      for i, it in posted.regulars.left_out key i {
        <li>
          <div>
            "{it.regular.name} #{it.regular.number} was left out on {days.brief(it.day)}."
            <small>
              {regular_shift.why(it.why) else "{regular_shift.label(it.why)} that date."}
            </small>
          </div>
        </li>
      }
    </ul>
    <footer><button class="primary" on.click={on.close()}>"Done"</button></footer>
  </Dialog>
}

view WhenFields(tomorrow: time.Date) {
  <div class="fields">
    <Field label="Date" name="date" type="date" value="{tomorrow}" required/>
    <Field label="Weeks in a row" name="weeks" type="number" value="1" required/>
  </div>
  <div class="fields">
    <Field label="Starts" name="starts" type="time" value="09:00" required/>
    <Field label="Ends" name="ends" type="time" value="11:45" required/>
  </div>
  <label>
    <input name="is_past" type="checkbox"/>
    "It's a past shift that I'm copying from paper"
  </label>
}

view EditScreen(id: Text) at "/shifts/{id}/edit" in Shell {
  live details = await Server.shifts.details(id)
  live leaders = await Server.shifts.leaders(id)
  var draft = Draft.of(@details)

  <title>"Edit a shift"</title>
  <hgroup>
    <h1>"Edit a shift"</h1>
    <p>"Members signed up for its time, so to move it, call it off and post another."</p>
  </hgroup>
  <form
    class="card form-card"
    edits={edit @draft}
    key={id}
    on.submit={
      await Server.shifts.update(id, form)
      router.push("/shifts/{id}")
    }
  >
    <DetailFields details={edit @draft} leaders={@leaders}/>
    <footer>
      <button type="button" on.click={router.push("/shifts/{id}")}>"Cancel"</button>
      <button class="primary">"Save"</button>
    </footer>
  </form>
}

view DetailFields(edit details: Draft<Details>, leaders: [Leader]) {
  <div class="fields">
    <Field label="Job" value={edit @details.title} placeholder="Produce, checkout…" required/>
    <div>
      <label>
        "Squad leader"
        <select value={edit @details.leader_id}>
          <option value="">"Nobody yet"</option>
          for leader in leaders { <option value={leader.id}>{leader.name}</option> }
        </select>
      </label>
    </div>
  </div>
  <div class="fields">
    <Field label="Places in all" type="number" value={edit @details.places} required/>
    <Field label="Of those, kept for makeups" type="number" value={edit @details.kept} required/>
  </div>
  <div><label>"What to know" <textarea value={edit @details.notes}></textarea></label></div>
}
