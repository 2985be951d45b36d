import ./dashboard
import ./figures { direction, money, short_money, signed_money }
import ./waterfall { Axis, Bar }

// These many characters fit in one amount on a phone, and in all of them side by side, where a
// step's name is as wide as eight.
const longest_amount = 14
const longest_in_all = 88

// The chart is made of buttons and not SVG, so that the style sheet can lay it on its side for a
// phone.
pub view Waterfall() {
  live bars = waterfall.bars(dashboard.answer)
  live axis = waterfall.axis_for(@bars)
  live explained = @bars.filter(it => not it.step.is_total).sum(it => it.amount())
  live lengths = @bars.map(it => max(8, money(it.amount().abs()).size))
  live are_long = @lengths.any(it => it > longest_amount) or @lengths.sum() > longest_in_all

  <figure class="waterfall" class.long-amounts={@are_long}>
    <div class="plot">
      <div class="ticks" aria-hidden="true">
        for tick in @axis.ticks() {
          <div class="tick" style.--at="{@axis.position(tick)}%">
            <span>{short_money(tick)}</span>
          </div>
        }
      </div>
      for bar in @bars { <StepButton bar={bar} axis={@axis}/> }
    </div>
    <figcaption>
      <b>"The six steps add up to {signed_money(@explained)}."</b>
      " Click one to rank its products."
      if @axis.is_cut() { " The axis starts at {short_money(@axis.low)}." }
    </figcaption>
  </figure>
}

view StepButton(bar: Bar, axis: Axis) {
  live start = axis.position(min(bar.from, bar.to))
  live end = axis.position(max(bar.from, bar.to))

  <button
    class="plain step {bar.step.name}"
    aria-pressed={dashboard.step == bar.step}
    style.--start="{@start}%"
    style.--end="{@end}%"
    style.--level="{axis.position(bar.to)}%"
    on.click={dashboard.open_step(bar.step)}
  >
    <span class="name">{bar.step.label}" "</span>
    <span class="track">
      if bar.step.is_total {
        <span class="bar" class.cut={axis.is_cut()}></span>
        <span class="amount">{money(bar.amount())}</span>
      } else {
        <span class="bar {direction(bar.amount())}"></span>
        <span class="amount {direction(bar.amount())}">{signed_money(bar.amount())}</span>
      }
    </span>
  </button>
}
