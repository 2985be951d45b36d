// The ways to choose periods without dragging: exact dates, and ready-made comparisons.
import icons { Icon }
import time { Date }
import widgets/menus
import ./dashboard
import ./orders { Question, Side }
import ./periods { Period, date_of, during }

table Preset      | label: Str                        | base: Period                       | comparison: Period {
  fourth_quarters | "Q4 2025 to Q4 2026"              | during("2025-10-01", "2025-12-31") | during("2026-10-01", "2026-12-31")
  last_quarters   | "Q3 2026 to Q4 2026"              | during("2026-07-01", "2026-09-30") | during("2026-10-01", "2026-12-31")
  years           | "2025 to 2026"                    | during("2025-01-01", "2025-12-31") | during("2026-01-01", "2026-12-31")
  price_rise      | "Before and after the price rise" | during("2026-01-05", "2026-02-01") | during("2026-02-02", "2026-03-01")
  black_fridays   | "The two Black Friday weeks"      | during("2025-11-24", "2025-11-30") | during("2026-11-23", "2026-11-29")
}

fn Preset.applied_to(self, question: Question) -> Question {
  Question { ..question, base: @base, comparison: @comparison }
}

pub view Presets() {
  <menus.Menu class="small">
    view label() { "Compare" <Icon name={icons.chevron_down}/> }
    for preset in Preset.all {
      <menus.RadioItem
        checked={preset.applied_to(dashboard.question) == dashboard.question}
        on.click={dashboard.ask(preset.applied_to(dashboard.question))}
      >
        {preset.label}
      </menus.RadioItem>
    }
  </menus.Menu>
}

pub view Dates(side: Side) {
  live period = dashboard.question.period(side)

  <menus.Popover class="ghost small dates" popup_label="{side.label} dates">
    view label() { {@period.label()} <Icon name={icons.chevron_down}/> }
    <DatesForm
      key={@period}
      period={@period}
      on.choose={
        dashboard.set_period(side, value)
        menus.close_popover()
      }
    />
  </menus.Popover>
}

view DatesForm(period: Period, on.choose: Period) {
  var first: Date? = date_of(period.first)
  var last: Date? = date_of(period.last)
  var problem = ""

  fn submit() {
    (some(from), some(to)) = (day_in(@first), day_in(@last)) else {
      @problem = "Give two dates in {dashboard.timeline.label()}."
      return
    }

    if from <= to {
      on.choose(Period { first: from, last: to })
    } else {
      @problem = "The last day is before the first."
    }
  }

  <form on.submit={submit()} on.input={@problem = ""}>
    <label>"First day" <input type="date" value={edit @first}/></label>
    <label>"Last day" <input type="date" value={edit @last}/></label>
    if not @problem.is_empty() { <p class="danger" role="alert">{@problem}</p> }
    <button class="primary">"Use these dates"</button>
  </form>
}

fn day_in(field: Date?) -> periods.Day? { dashboard.timeline.day_of(try field) }
