// What the manager has chosen, and the answer that follows from it.
import router
import ./address
import ./bridge { Bridge }
import ./brush { Drag }
import ./orders { Filter, Question, Side }
import ./pairs
import ./periods { Period }
import ./rounding { Rounded, Rounding }
import ./source
import ./steps { Step }

// A drag that's under way. The page shows `period`, but it's only kept if the drag is finished.
data Brushing { side: Side, pointer: Int, drag: Drag, period: Period }

pub live book = source.book else panic("no figures are drawn while the file is missing")
pub live timeline = @book.timeline

var brushing: Brushing? = none

live opening = pairs.opening(@book)

live settled = Question {
  base: address.read_period(router.query("base") else "", @timeline) else @opening.base,
  comparison: address.read_period(router.query("comparison") else "", @timeline)
    else @opening.comparison,
  filter: address.read_filter(router.query("only") else "", @book),
}

pub live step = Step.from_name(router.query("step") else "") else :mix
pub live rounding = Rounding.from_name(router.query("rounding") else "") else :cents

// A change of period, filter, step or rounding writes the whole address anew, which leaves none.
pub live damaged_parts =
  address.Part.all.filter(it => it.is_damaged(router.query(it.name) else "", @book))

// Back, or a file that opens, can replace the timeline in the middle of a drag.
pub live question = if @brushing is some(it) and it.drag.timeline == @timeline {
  @settled.with_period(it.side, it.period)
} else {
  @settled
}

pub live filter = @settled.filter
pub live answer = Bridge(@book, @question)
pub live shown = Rounded(@answer, @rounding)

pub fn ask(next: Question) {
  @brushing = none
  if next != @settled { router.step(address.of(@book, next, @step, @rounding)) }
}

pub fn set_period(side: Side, period: Period) { ask(@settled.with_period(side, period)) }

pub fn set_filter(chosen: Filter) { ask(Question { ..@settled, filter: chosen }) }

pub fn open_step(chosen: Step) {
  // A click that changes nothing mustn't take away the notice of a damaged link.
  if chosen == @step and not @damaged_parts.is_empty() { return }
  router.replace(address.of(@book, @settled, chosen, @rounding))
}

pub fn set_rounding(chosen: Rounding) { router.replace(address.of(@book, @settled, @step, chosen)) }

pub fn start_drag(side: Side, pointer: Int, drag: Drag) {
  @brushing = Brushing { side, pointer, drag, period: drag.period }
}

pub fn drag_to(pointer: Int, day: Int) {
  if edit @brushing is some(it) and it.pointer == pointer { it.period = it.drag.to(day) }
}

// A plain click outside the period picks the month, week or day that it's on.
pub fn finish_drag(pointer: Int, day: Int) {
  held = copy (@brushing else return)
  if held.pointer != pointer { return }
  if held.drag.timeline != @timeline { return cancel_drag() }
  set_period(held.side, if held.drag.grip == :outside { held.drag.to(day) } else { held.period })
}

pub fn cancel_drag() { @brushing = none }

// A lane that has been taken away never hears that its pointer was let go.
task drop_drag {
  restart on source.named

  cancel_drag()
}
