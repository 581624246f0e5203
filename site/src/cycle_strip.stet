// A tile for each four-week cycle, which says what settled it.
import icons { Icon }
import ../../share/days { Day }
import ../../src/timeline { Cycle, Progress }

const usually_shown = 6

pub fn dates(cycle: Cycle) -> Text {
  "{days.brief(cycle.first_day)} – {days.brief(cycle.last_day)}"
}

fn summary(progress: Progress) -> Text {
  match progress {
    :settled(day) => "Worked {days.brief(day)}"
    :excused => "Excused"
    :overdue => "Overdue"
    :current => "Due now"
    :ahead => "Still to come"
  }
}

table Look | class: Literal | icon: icons.Drawing {
  settled  | "success-tint" | icons.check
  excused  | "primary-tint" | icons.pause
  overdue  | "warning-tint" | icons.triangle_alert
  current  | "current"      | icons.circle_dot
  ahead    | "ahead"        | icons.circle_dashed
}

table look_of(progress: Progress) -> Look {
  :settled(_) => :settled
  :excused    => :excused
  :overdue    => :overdue
  :current    => :current
  :ahead      => :ahead
}

// `extra` draws whatever else goes on a tile.
pub view CycleStrip(cycles: [Cycle], today: Day, extra: view(Cycle)) {
  var shows_all = false

  // An overdue cycle is never folded away, and nor is the one that today is in.
  live first_open =
    cycles.find_where(it => it.progress is :overdue or it.last_day >= today) else cycles.size
  live folded = if @shows_all { 0 } else { min(max(cycles.size - usually_shown, 0), @first_open) }

  <section>
    <header>
      <h2>"Four-week cycles"</h2>
      if @folded > 0 {
        <button class="ghost small" on.click={@shows_all = true}>"Show {@folded} earlier"</button>
      }
    </header>
    <ol class="cycles">
      for cycle in cycles[@folded..] {
        look = look_of(cycle.progress)
        <li class={look.class}>
          <small>{dates(cycle)}</small>
          <b><Icon name={look.icon}/>{summary(cycle.progress)}</b>
          extra(cycle)
        </li>
      }
    </ol>
  </section>
}
