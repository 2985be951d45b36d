import icons { Icon }
import ./address
import ./dashboard
import ./figures { direction }
import ./segments
import ./verdict { Caution }
import ./waterfall_view { Waterfall }

pub view Result() {
  <section class="panel result" aria-label="Result">
    <div class="settings">
      <p class="scope">{segments.scope(dashboard.filter, dashboard.book.catalog)}</p>
      <RoundingSwitch/>
    </div>
    <header>
      <h2 aria-live="polite">{verdict.headline(dashboard.shown)}</h2>
      if verdict.percent_change(dashboard.answer) is some(percent) {
        <span class="percent {direction(dashboard.answer.change())}">{percent}</span>
      }
    </header>
    <div class="cautions" role="status">
      if not dashboard.damaged_parts.is_empty() { <DamagedLink/> }
      for caution in verdict.cautions(dashboard.question) { <Flag caution={caution}/> }
    </div>
    <p class="reasons">{verdict.reasons(dashboard.shown)}</p>
    if verdict.has_orders(dashboard.shown) { <Waterfall/> }
  </section>
}

view RoundingSwitch() {
  <label class="rounding">
    <input
      type="checkbox"
      role="switch"
      checked={dashboard.rounding == :dollars}
      on.change={dashboard.set_rounding(if checked { :dollars } else { :cents })}
    />
    "Whole dollars"
  </label>
}

view DamagedLink() {
  <div class="damaged-link">
    <Icon name={icons.unlink}/>
    <p>
      <b>{address.notice(dashboard.damaged_parts)}</b>
      " What's shown may not be what its sender saw."
    </p>
  </div>
}

view Flag(caution: Caution) {
  live question = dashboard.question

  <div class="caution">
    <Icon name={icons.triangle_alert}/>
    <p><b>{caution.title(@question)}</b>" {caution.detail(@question, dashboard.answer)}"</p>
    if caution == :unequal_lengths {
      <button
        class="small"
        on.click={dashboard.set_period(
          :base,
          @question.base.as_long_as(@question.comparison, dashboard.timeline),
        )}
      >
        "Make the base {@question.comparison.days().with_noun("day")}"
      </button>
    }
  </div>
}
