// The ways to choose periods without dragging: exact dates, and ready-made comparisons.
import icons { Icon }
import time { Date }
import widgets/menus
import ./dashboard
import ./orders { Side }
import ./origin
import ./periods { Period, date_of }

pub view Presets() {
  live offered = origin.offered_pairs(dashboard.book)

  if not @offered.is_empty() {
    <menus.Menu class="small">
      view label() { "Compare" <Icon name={icons.chevron_down}/> }
      for pair in @offered {
        <menus.RadioItem
          checked={pair.applied_to(dashboard.question) == dashboard.question}
          on.click={dashboard.ask(pair.applied_to(dashboard.question))}
        >
          {pair.label}
        </menus.RadioItem>
      }
    </menus.Menu>
  }
}

pub view Dates(side: Side) {
  live period = dashboard.question.period(side)

  <menus.Popover class="ghost small dates" popup_label="{side.label} dates">
    view label() { {@period.label()} <Icon name={icons.chevron_down}/> }
    <DatesForm
      key={@period}
      period={@period}
      on.choose={
        dashboard.set_period(side, value)
        menus.close_popover()
      }
    />
  </menus.Popover>
}

view DatesForm(period: Period, on.choose: Period) {
  var first: Date? = date_of(period.first)
  var last: Date? = date_of(period.last)
  var problem = ""

  fn submit() {
    (some(from), some(to)) = (day_in(@first), day_in(@last)) else {
      @problem = "Give two dates in {dashboard.timeline.label()}."
      return
    }

    if from <= to {
      on.choose(Period { first: from, last: to })
    } else {
      @problem = "The last day is before the first."
    }
  }

  <form on.submit={submit()} on.input={@problem = ""}>
    <label>"First day" <input type="date" value={edit @first}/></label>
    <label>"Last day" <input type="date" value={edit @last}/></label>
    if not @problem.is_empty() { <p class="danger" role="alert">{@problem}</p> }
    <button class="primary">"Use these dates"</button>
  </form>
}

fn day_in(field: Date?) -> periods.Day? { dashboard.timeline.day_of(try field) }
