// Whose orders the page explains. A file's are kept in memory alone, until another is opened.
import router
import worker
import ./address
import ./intake
import ./orders { Book }
import ./origin
import ./refusal { Refusal }
import ./sample

pub data Attempt { file: Text, refusal: Refusal? = none }

type Outcome = opened(Book) | refused(Refusal)

var opened: Book? = none

// The file that's being read, or that was last refused.
pub var attempt: Attempt? = none

// Whose orders the address is about.
pub live named = origin.from_link(router.query("file") else "")

pub live made_up = sample.book()

// This is none while the address names a file that isn't open.
pub live book = address.book_for(@named, @made_up, @opened)

pub action open_file(file: File) {
  restart if running

  name = Files.name(file)
  @attempt = Attempt { file: name }
  text = await Files.read_text(file)

  // A worker keeps the page alive meanwhile, unless its script can't be loaded.
  outcome = await worker.run(() => outcome_of(name, text)) else outcome_of(name, text)
  match take outcome {
    :refused(refusal) => @attempt = Attempt { file: name, refusal }
    :opened(hers) => {
      (@opened, @attempt) = (hers, none)
      if @named != :file(name) { router.step("?file={name}") }
    }
  }
}

fn outcome_of(name: Str, text: Text?) -> Outcome {
  Outcome.opened(intake.open(name, text else return :refused(:not_text))) catch e { :refused(e) }
}

pub fn use_sample() {
  dismiss()
  if @named != :sample { router.step("?") }
}

pub fn dismiss() {
  open_file.stop()
  @attempt = none
}
