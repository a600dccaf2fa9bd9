// From tables that agree cell by cell to parsers that agree job by job.
import ./agreement { agree }
import ./full { FullTables }
import ./image { Image }
import ./model { Position, after, next_action }

// As far as the full tables get in a job, the image gets too, by the same steps. It then does the
// same next, unless they have a plain error there. So it accepts every job that they accept, with
// the same parse, and it never stops a job at an earlier token.
pub spec fn keeps_up(full: FullTables, packed: Image, job: [u32], steps: Int) -> Bool {
  start = Position { stack: [0], rest: job }
  if after(full, start, steps) is some(at) {
    after(packed, start, steps) == at
      and if next_action(full, at) is some(action) and action != :error {
        next_action(packed, at) == action
      }
  }
}

pub proof fn an_image_keeps_up(full: FullTables, packed: Image, job: [u32], steps: Int) {
  require agree(full, packed)
  claim keeps_up(full, packed, job, steps)

  start = Position { stack: [0], rest: job }
  if steps > 0 {
    an_image_keeps_up(full, packed, job, steps - 1)
    if after(full, start, steps - 1) is some(at) { steps_agree(full, packed, at) }
  }
}

proof fn steps_agree(full: FullTables, packed: Image, at: Position) {
  require agree(full, packed)
  claim if next_action(full, at) is some(action) and action != :error {
    next_action(packed, at) == action
  }

  claim if model.step(full, at) is some(next) { model.step(packed, at) == next }

  if next_action(full, at) is some(action) {
    agreement.actions_agree(full, packed, at.stack[at.stack.size - 1], at.rest[0])
    if action is :reduce(rule) and full.rule(rule) is some(shape) and shape.size < at.stack.size {
      agreement.gotos_agree(
        full,
        packed,
        at.stack[at.stack.size - shape.size - 1],
        shape.nonterminal,
      )
    }
  }
}
