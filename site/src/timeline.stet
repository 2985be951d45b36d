// Each period has a lane of its own, so a drag never has to guess which of them is meant.
import icons { Icon }
import widgets/menus
import ./brush { Drag, Grip, Snap }
import ./dashboard
import ./figures { money }
import ./orders { Side }
import ./origin
import ./period_picker { Dates, Presets }
import ./periods { Day, date_of }
import ./trend

// How near a press has to be to an edge to grab it, in pixels.
const edge_reach = 8.0

// How many months' labels fit below a lane, on a wide screen and on a narrow one.
const wide_labels = 27
const narrow_labels = 9

var snap = Snap.month

live timeline = dashboard.timeline
live events = origin.events(dashboard.book)
live daily_revenue = trend.daily_revenue(dashboard.book, dashboard.filter)
live curve = trend.smoothed(@daily_revenue)

// These are in percent of a lane's width.
fn across(days: Int) -> F64 { 100.0 * F64(days) / F64(@timeline.days()) }
fn place_of(day: Day) -> F64 { across(day - @timeline.first) }

fn days_in(pixels: F64, event: PointerEvent) -> F64 {
  pixels * F64(@timeline.days()) / max(event.width, 1.0)
}

fn time_at(event: PointerEvent) -> F64 { F64(@timeline.first) + days_in(event.x, event) }

// The pointer may be past either end of the timeline.
fn day_at(event: PointerEvent) -> Int {
  time_at(event).floor().to_int() else panic("a pointer's position is finite")
}

fn day_under(event: PointerEvent) -> Day { @timeline.nearest_day(day_at(event)) }

pub view Timeline() {
  <section class="panel timeline" aria-label="Periods">
    <div class="lanes">
      if not @events.is_empty() { <Events/> }
      for side in Side.all {
        <div class="period {side.name}">
          <h2>
            {side.label}" "<small>{dashboard.question.period(side).days().with_noun("day")}</small>
          </h2>
          <Dates side={side}/>
        </div>
        <Lane side={side}/>
      }
      <MonthAxis/>
    </div>
    <footer>
      <div class="presets"><Presets/></div>
      <p>
        "Daily revenue, averaged over a week. Drag along a lane to pick its period, or move the one that's there."
      </p>
      <div class="snap">
        "Snap to"
        <div class="segmented" role="group" aria-label="Snap to">
          for choice in Snap.all {
            <button class="small" aria-pressed={@snap == choice} on.click={@snap = choice}>
              {choice.label}
            </button>
          }
        </div>
      </div>
    </footer>
  </section>
}

view Lane(side: Side) {
  var hovered: Day? = none
  var grip = Grip.outside
  live period = dashboard.question.period(side)

  fn point(event: PointerEvent) {
    @hovered = day_under(event)
    @grip = brush.grip_at(@period, time_at(event), days_in(edge_reach, event), @timeline)
  }

  fn press(event: PointerEvent) {
    dashboard.cancel_drag()
    if event.button != 0 { return }
    point(event)
    dashboard.start_drag(side, event.id, Drag {
      period: @period,
      grip: @grip,
      from: day_under(event),
      snap: @snap,
      timeline: @timeline,
    })
  }

  fn nudge(count: Int, event: KeyEvent) {
    // With one of these held, an arrow is the browser's own shortcut, such as Back.
    if event.alt or event.ctrl or event.meta { return }
    event.prevent_default()
    dashboard.set_period(side, brush.moved(@period, @snap, count, @timeline))
  }

  <div
    class="lane {side.name} grip-{@grip.name}"
    role="slider"
    tabindex="0"
    aria-label="{side.label} period"
    aria-valuemin="0"
    aria-valuemax={@timeline.days() - @period.days()}
    aria-valuenow={@period.first - @timeline.first}
    aria-valuetext={@period.label()}
    on.pointerdown={press(event)}
    on.pointermove={
      dashboard.drag_to(event.id, day_at(event))
      point(event)
    }
    on.pointerup={dashboard.finish_drag(event.id, day_at(event))}
    on.pointercancel={dashboard.cancel_drag()}
    on.pointerleave={@hovered = none}
    on.keydown.left={nudge(-1, event)}
    on.keydown.right={nudge(1, event)}
  >
    <svg
      viewBox="0 0 {@timeline.days()} {trend.height}"
      preserveAspectRatio="none"
      aria-hidden="true"
    >
      <polygon class="whole" points={trend.outline(@curve, @timeline, @timeline)}/>
      <polygon class="picked" points={trend.outline(@curve, @period, @timeline)}/>
    </svg>
    <div
      class="band"
      style.left="{place_of(@period.first)}%"
      style.width="{across(@period.days())}%"
    ></div>
    if @hovered is some(day) and @timeline.has(day) {
      <div class="readout" class.leftward={place_of(day) > 50.0} style.left="{place_of(day)}%">
        <span>"{periods.day_label(day)}: {money(@daily_revenue[day - @timeline.first])}"</span>
      </div>
    }
  </div>
}

// These open on a click and not on hover, so that a finger can read them too.
view Events() {
  <div class="events">
    for happening in @events {
      <div class="event" style.left="{place_of(happening.day)}%">
        <menus.Popover class="plain" aria-label={happening.title} popup_label={happening.title}>
          view label() {
            <Icon name={icons.flag_triangle_right}/><span class="title">{happening.title}</span>
          }
          <p><b>"{periods.day_label(happening.day)}: "</b>{happening.detail}</p>
        </menus.Popover>
      </div>
    }
  </div>
}

view MonthAxis() {
  live on_a_phone = trend.labeled_months(@timeline, narrow_labels)

  <div class="months" aria-hidden="true">
    for first in trend.labeled_months(@timeline, wide_labels) {
      date = date_of(first)
      <span class.major={@on_a_phone.has(first)} style.left="{place_of(first)}%">
        if date.month == 1 { <b>"{date.year}"</b> } else { {periods.month_name(date)} }
      </span>
    }
  </div>
}
