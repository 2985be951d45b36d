import ./dashboard
import ./figures { direction, money, short_money }
import ./rounding { Rounded }
import ./steps { causes }
import ./waterfall { Axis, Bar }

// These many characters fit in one amount on a phone, and in all of them side by side, where a
// step's name is as wide as eight.
const longest_amount = 14
const longest_in_all = 88

// The chart is made of buttons and not SVG, so that the style sheet can lay it on its side for a
// phone.
pub view Waterfall() {
  live bars = waterfall.bars(dashboard.answer)
  live axis = waterfall.axis_for(@bars)
  live explained = causes.sum(it => dashboard.shown.amount(it))

  // These go by cents, so that whole dollars don't turn the chart over.
  live lengths = @bars.map(it => max(8, money(it.amount().abs()).size))
  live are_long = @lengths.any(it => it > longest_amount) or @lengths.sum() > longest_in_all

  <figure class="waterfall" class.long-amounts={@are_long}>
    <div class="plot">
      <div class="ticks" aria-hidden="true">
        for tick in @axis.ticks() {
          <div class="tick" style.--at="{@axis.position(tick)}%">
            <span>{short_money(tick)}</span>
          </div>
        }
      </div>
      for bar in @bars {
        <StepButton bar={bar} axis={@axis} shown={dashboard.shown}/>
      }
    </div>
    <figcaption>
      <b>"The six steps add up to {dashboard.shown.signed_money(@explained)}."</b>
      " Click one to rank its products."
      if @axis.is_cut() { " The axis starts at {short_money(@axis.low)}." }
    </figcaption>
  </figure>
}

// The bar is drawn to the cent, and `shown` has the amount that's written on it.
view StepButton(bar: Bar, axis: Axis, shown: Rounded) {
  live amount = shown.amount(bar.step)
  live start = axis.position(min(bar.from, bar.to))
  live end = axis.position(max(bar.from, bar.to))

  <button
    class="plain step {bar.step.name}"
    aria-pressed={dashboard.step == bar.step}
    style.--start="{@start}%"
    style.--end="{@end}%"
    style.--level="{axis.position(bar.to)}%"
    on.click={dashboard.open_step(bar.step)}
  >
    <span class="name">{bar.step.label}" "</span>
    <span class="track">
      if bar.step.is_total {
        <span class="bar" class.cut={axis.is_cut()}></span>
        <span class="amount" class.flat={shown.rounding == :dollars and @amount == 0}>
          {shown.figure(bar.step)}
        </span>
      } else {
        <span class="bar {direction(@amount)}"></span>
        <span class="amount {direction(@amount)}">{shown.figure(bar.step)}</span>
      }
    </span>
  </button>
}
