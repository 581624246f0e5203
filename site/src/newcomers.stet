// Enrolling people who have an account.
import widgets/toasts
import ../../share/days { Day }
import ../../src/roster { Newcomer }

pub view Newcomers(all: [Newcomer], today: Day) {
  <section id="newcomers">
    <h2>"Waiting to be enrolled"</h2>
    <p class="muted">
      if all.is_empty() {
        "Nobody is waiting. People appear here once they've joined or been invited."
      } else {
        "Their four-week cycles are counted from the date that you choose."
      }
    </p>
    <ul class="list">
      for person in all {
        <li>
          <div>{person.name}<small>{person.email}</small></div>
          <EnrollForm id={person.id} name={person.name} today={today}/>
        </li>
      }
    </ul>
  </section>
}

pub view EnrollForm(id: Str, name: Str, today: Day) {
  // allow(unchecked-edit): It only suggests today's date, and nobody can be enrolled twice.
  <form
    class="row enroll"
    on.submit={
      await Server.roster.enroll(id, form)
      toasts.show("{name} is now a member.", kind: :success)
    }
  >
    <div>
      <input
        type="date"
        name="started"
        aria-label="{name}'s first day"
        value="{days.to_date(today)}"
        required
      />
    </div>
    <button aria-label="Enroll {name}">"Enroll"</button>
  </form>
}
