// What the manager has chosen, and the answer that follows from it.
import ./bridge { Bridge }
import ./orders { Question }
import ./periods { during }
import ./sample
import ./steps { Step }

pub live lines = sample.order_lines()

pub var question = Question {
  base: during("2025-10-01", "2025-12-31"),
  comparison: during("2026-10-01", "2026-12-31"),
}

pub var step = Step.mix

pub live answer = Bridge(@lines, @question)

pub fn open_step(chosen: Step) { @step = chosen }
