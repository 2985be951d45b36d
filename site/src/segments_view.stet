import icons { Icon }
import ./dashboard
import ./figures { direction, signed_money }
import ./meter { Meter }
import ./segments { Dimension, cleared, is_chosen, toggled }

pub view Filters() {
  <section class="panel filters" aria-label="Filters">
    <div class="groups">
      for dimension in Dimension.all { <Group dimension={dimension}/> }
    </div>
    <p>"Each shows its own change in revenue. Click any of them to filter."</p>
  </section>
}

view Group(dimension: Dimension) {
  live changes = segments.changes(dashboard.book, dashboard.question, dimension)
  live is_narrowed = dashboard.filter != cleared(dashboard.filter, dimension)

  <div
    class="group {dimension.name}"
    class.narrowed={@is_narrowed}
    role="group"
    aria-label={dimension.label}
    tabindex="-1"
  >
    <header>
      <h2>{dimension.label}</h2>
      if @is_narrowed {
        <button class="link" on.click={dashboard.set_filter(cleared(dashboard.filter, dimension))}>
          "All {dimension.name}"
        </button>
      }
    </header>
    <div class="names">
      for at, segment in dimension.segments(dashboard.book.catalog) key at {
        name = segment.label(dashboard.book.catalog)
        <button
          class="plain segment {direction(@changes[at])}"
          aria-pressed={is_chosen(dashboard.filter, segment)}
          on.click={dashboard.set_filter(toggled(dashboard.filter, segment))}
        >
          <span class="box"><Icon name={icons.check}/></span>
          <span class="name" title={name}>"{name} "</span>
          <span class="amount">{signed_money(@changes[at])}</span>
          <Meter amount={@changes[at]} among={@changes}/>
        </button>
      }
    </div>
  </div>
}
