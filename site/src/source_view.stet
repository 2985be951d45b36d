import browser
import icons { Icon }
import uploads
import ./refusal { Refusal }
import ./report
import ./source

pub view FileButtons() {
  <uploads.FileButton
    class={if source.book is none { "primary small" } else { "ghost small" }}
    accept=".csv,text/csv"
    multiple={false}
    on.files={for file in value { source.open_file(file) }}
  >
    <Icon name={icons.folder_open}/>"Open a file"
  </uploads.FileButton>
  if source.named != :sample {
    <button class="ghost small" on.click={source.use_sample()}>"Use the sample"</button>
  }
  <button class="ghost small" on.click={download_sample()}>"Download the sample"</button>
}

fn download_sample() {
  Files.download(File([report.order_file(source.made_up)], "sample-orders.csv"))
}

pub view Attempt() {
  if source.attempt is some(attempt) {
    if attempt.refusal is some(refusal) {
      <Refused file={attempt.file} refusal={refusal}/>
    } else if source.open_file.running {
      <p class="reading" role="status"><span class="spinner"></span>"Reading {attempt.file}…"</p>
    }
  }
}

view Refused(file: Str, refusal: Refusal) {
  <div class="refusal" role="alert">
    <div>
      <p><b>"{file} wasn't opened."</b>" {refusal.reason()}"</p>
      for detail in refusal.details() { <p class="bad-row">{detail}</p> }
    </div>
    <button class="small" on.click={source.dismiss()}>"Dismiss"</button>
  </div>
}

pub view MissingFile(file: Str) {
  <section class="panel missing-file" aria-label="Missing file">
    <h2>"Open {file} to see this answer"</h2>
    <p>
      "A file's rows are never sent or stored, so it has to be opened again after a reload, or from a link. Choose it with “Open a file”, and the link's periods, filter and step come back."
    </p>
  </section>
}
