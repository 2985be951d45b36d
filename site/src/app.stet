import browser
import icons { Icon }
import site
import viewport
import widgets/toasts
import ./dashboard
import ./method { Method }
import ./origin
import ./ranking_view { Ranking }
import ./report
import ./result_view { Result }
import ./segments_view { Filters }
import ./source
import ./source_view { Attempt, FileButtons, MissingFile }
import ./timeline { Timeline }

// The built page works in any folder of a site.
const config = site.Config { base: "./" }

// In a narrower window than this, the three lists don't fit side by side.
const phone_width = 704

view Page() {
  live is_phone = viewport.width < phone_width

  <main on.keydown.escape={dashboard.cancel_drag()}>
    <Masthead/>
    if source.book is not none {
      <Timeline/>
      // The lists move in the markup, and not by a style, so that Tab goes in the order that's
      // shown.
      if not @is_phone { <Filters/> }
      <Result/>
      if @is_phone { <Filters/> }
      <Ranking/>
    } else if source.named is :file(file) {
      <MissingFile file={file}/>
    }
    <toasts.ToastList/>
  </main>
}

view Masthead() {
  <header class="masthead">
    <h1>"Why Sales Changed"</h1>
    <p class="source muted">
      if source.book is some(book) { {origin.title(book)} }
    </p>
    <div class="row">
      <FileButtons/>
      <Method/>
      if source.book is not none {
        <button class="ghost small" on.click={download_spreadsheet()}>
          <Icon name={icons.download}/>"Download CSV"
        </button>
        <button class="primary small" on.click={copy_summary()}>
          <Icon name={icons.clipboard}/>"Copy summary"
        </button>
      }
    </div>
    <Attempt/>
  </header>
}

action copy_summary() {
  skip if running

  summary = report.summary(dashboard.book, dashboard.question, dashboard.answer, dashboard.shown)
  if await Clipboard.write(summary) {
    toasts.show("The summary is copied.", kind: :success)
  } else {
    toasts.show("This browser wouldn't copy the summary.", kind: :error)
  }
}

fn download_spreadsheet() {
  sheet = report.spreadsheet(dashboard.book, dashboard.question, dashboard.answer)
  Files.download(File([sheet], "why-sales-changed.csv"))
}
