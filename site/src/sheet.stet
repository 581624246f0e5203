// A shift's attendance sheet, for whoever runs it.
import avatar { Avatar }
import calls
import icons { Icon }
import widgets/combobox { Option }
import ../../share/days
import ../../src/attendance { Line, SignedMark }
import ../../src/bookings
import ../../src/duties
import ../../src/roster { Named }
import ../../src/schedule { Listed }
import ../../src/state { Mark }

pub view Sheet(listed: Listed, lines: [Line], held_for: [Named], is_coordinator: Bool) {
  live is_on = not listed.shift.is_called_off
  live can_mark = listed.has_started and @is_on

  <section>
    <header>
      <h2>
        if @can_mark { "Who came?" } else { "Who's signed up" }
      </h2>
      if @can_mark and not lines.is_empty() {
        <p class="muted">
          "{lines.count(line => line.tick.mark is not none)} of {lines.size} marked"
        </p>
      }
    </header>
    if lines.is_empty() and held_for.is_empty() { <p class="empty">"Nobody has signed up."</p> }
    <ul class="list sheet">
      for line in lines key line.tick.booking_id { <SheetLine line={line} can_mark={@can_mark}/> }
      for regular in held_for { <HeldLine regular={regular}/> }
    </ul>
    if @can_mark {
      <AddMember
        label="Someone who worked without signing up"
        verb="Add as worked"
        on.add={await Server.attendance.add_walk_in(listed.shift.id, value)}
      />
    } else if @is_on and is_coordinator {
      <AddMember
        label="Sign a member up"
        verb="Add to the shift"
        on.add={_ = await Server.bookings.sign_up(listed.shift.id, value)}
      />
    }
  </section>
}

table mark_word(mark: Mark) -> Str {
  :worked => "Worked"
  :missed => "Missed"
}

// Says who made a mark and when, and the same for each correction.
pub fn marks_in_words(marks: [SignedMark]) -> Text {
  var sentences = List<Text>()
  for i, signed in marks {
    verb = if i == 0 { "Marked" } else { "Corrected to" }
    sentences.push("{verb} {signed.mark.name} by {signed.by} on {days.brief(signed.on)}.")
  }

  sentences.join(" ")
}

view SheetLine(line: Line, can_mark: Bool) {
  live decision = calls.deciding_on(line.tick)

  <li>
    <Avatar name={line.name}/>
    <div class="who">
      <b>{line.name}</b>
      <span class="muted">
        if line.is_walk_in { " #{line.number}, walk-in" } else { " #{line.number}" }
      </span>
      if not line.marks.is_empty() { <small>{marks_in_words(line.marks)}</small> }
    </div>
    if can_mark and line.is_own {
      <small class="muted">"Someone else has to mark yours."</small>
    } else if can_mark {
      <div class="segmented marks" role="group" aria-label="{line.name}'s attendance">
        for mark in Mark.all key mark {
          <button
            class="mark-{mark.name}"
            aria-label="{line.name} {mark.name}"
            aria-pressed={line.tick.mark == mark}
            on.click={await Server.attendance.mark(@decision.seen, mark)}
          >
            <Icon name={if mark is :worked { icons.check } else { icons.x }}/>{mark_word(mark)}
          </button>
        }
      </div>
    }
  </li>
}

view HeldLine(regular: Named) {
  <li>
    <Avatar name={regular.name}/>
    <div class="who">
      <a href="/members/{regular.id}"><b>{regular.name}</b></a>
      <span class="muted">" #{regular.number}"</span>
    </div>
    <span class="badge hue-1">"Held as a regular"</span>
  </li>
}

view AddMember(label: Str, verb: Str, on.add: Text) {
  var search = ""
  live found = Server.duties.find_members(@search)
  live options =
    @found.map(all => all.map(it => Option { value: it.id, label: "{it.name} #{it.number}" }))

  fn add(member_id: Text) { await on.add(member_id) }

  // allow(unchecked-edit): The field starts blank, and the form only adds.
  <form
    class="add-member"
    on.submit={
      await add(form)
      form.reset()
    }
  >
    <label for="member">{label}</label>
    <div>
      <div>
        <combobox.SearchableSelect
          id="member"
          name="member_id"
          options={@options}
          mode={:auto_highlight}
          placeholder="Name or member number"
          on.search={@search = value}
          required
        />
      </div>
      <button>{verb}</button>
    </div>
  </form>
}
