import ./dashboard
import ./ranking_view { Ranking }
import ./result_view { Result }
import ./segments_view { Filters }
import ./timeline { Timeline }

view Page() {
  <main on.keydown.escape={dashboard.cancel_drag()}>
    <header class="masthead">
      <h1>"Why Sales Changed"</h1>
      <p class="muted">
        "Kestrel Coffee · {dashboard.lines.size.with_commas()} made-up order lines"
      </p>
    </header>
    <Timeline/>
    <Filters/>
    <Result/>
    <Ranking/>
  </main>
}
