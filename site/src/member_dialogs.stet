// What a coordinator can change on someone else's record.
import editing { Draft }
import widgets/dialog { Dialog }
import ../../share/days
import ../../src/excuses
import ../../src/records { Record }
import ../../src/roster
import ../../src/timeline { Cycle }
import ./cycle_strip { dates }
import ./layout { Field }

pub view ExcuseButton(member_id: Str, cycle: Cycle) {
  var is_asking = false

  fn take_back() {
    question = "Take back the excuse for {dates(cycle)}?"
    detail = "Its shift will be owed as if it had never been excused, which may suspend them."
    if await dialog.confirm(
      question,
      detail: detail,
      accept: "Take it back",
      is_destructive: true,
    ) {
      await Server.excuses.take_back(member_id, cycle.first_day)
    }
  }

  if cycle.progress is :excused {
    <button class="link small" aria-label="Take back {dates(cycle)}" on.click={await take_back()}>
      "Take back"
    </button>
  } else {
    <button class="link small" aria-label="Excuse {dates(cycle)}" on.click={@is_asking = true}>
      "Excuse"
    </button>
  }
  if @is_asking {
    <ExcuseDialog member_id={member_id} cycle={cycle} on.close={@is_asking = false}/>
  }
}

view ExcuseDialog(member_id: Str, cycle: Cycle, on.close) {
  <Dialog aria-label="Excuse a cycle" on.close={on.close()}>
    <form
      data-never-store=""
      on.submit={
        await Server.excuses.grant(member_id, cycle.first_day, form)
        await on.close()
      }
    >
      <h2>"Excuse {dates(cycle)}"</h2>
      <p class="muted">"No shift will be owed for it. Only they and the coordinators see why."</p>
      <Field
        label="Reason"
        name="reason"
        placeholder="Illness, parental leave…"
        required
        autofocus
      />
      <footer>
        <button type="button" on.click={on.close()}>"Cancel"</button>
        <button class="primary">"Excuse it"</button>
      </footer>
    </form>
  </Dialog>
}

pub view StartDialog(record: Record, on.close) {
  var draft = Draft.of(days.to_date(record.started))

  <Dialog aria-label="Move the start date" on.close={on.close()}>
    <form
      edits={edit @draft}
      key={record.id}
      on.submit={
        await Server.roster.move_start(record.id, form)
        await on.close()
      }
    >
      <h2>"Move the start date"</h2>
      <p class="muted">"Every cycle moves with it, and their whole history is replayed."</p>
      <Field label="First day" type="date" value={edit @draft} required/>
      <footer>
        <button type="button" on.click={on.close()}>"Cancel"</button>
        <button class="primary">"Save"</button>
      </footer>
    </form>
  </Dialog>
}
