// What squad leaders and coordinators get on their first screen.
import icons { Icon }
import ../../src/account { Me }
import ../../src/duties
import ../../src/roster
import ./newcomers { EnrollForm }

pub view MarksReminder() {
  live duties = Server.duties.list()
  live count = @duties?.to_mark.size else 0

  if @count > 0 {
    <p class="alert warning">
      <a href="/attendance">"{@count.with_noun("shift is", "shifts are")} waiting for marks."</a>
    </p>
  }
}

pub view NewcomersReminder() {
  live waiting = Server.roster.newcomers()
  live count = @waiting?.size else 0

  if @count > 0 {
    <p class="alert warning">
      <a href="/members">"{@count.with_noun("person is", "people are")} waiting to be enrolled."</a>
    </p>
  }
}

// For a coordinator who isn't a member, and so has no record to show.
pub view Office(me: Me) {
  <div class="tasks">
    <Task href="/settings" icon={icons.clock} title="Set up the co-op">
      "Give it its name and its time zone, which every shift and deadline goes by."
    </Task>
    <Task href="/people" icon={icons.mail} title="Bring people in">
      "Invite them, or send them this page's address. Make some of them squad leaders."
    </Task>
    <Task href="/shifts/new" icon={icons.calendar_plus} title="Post shifts">
      "Post one or a weekly run, and keep some places for members who are behind."
    </Task>
    <Task href="/members" icon={icons.users} title="Look after members">
      "Enroll newcomers, see who is nearest suspension, and excuse a cycle."
    </Task>
  </div>
  <section>
    <h2>"Do you shop here too?"</h2>
    <p class="muted">"Enroll yourself, and you'll owe a shift every four weeks from this date."</p>
    <EnrollForm id={me.id} name={me.name} today={me.today}/>
  </section>
}

view Task(href: Href, icon: icons.Drawing, title: Str, children: view()) {
  <a class="card" href={href}>
    <Icon name={icon}/>
    <b>{title}</b>
    <span class="muted">children()</span>
  </a>
}
