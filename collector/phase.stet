// How far a collection has got. Only a finaliser can see the heap in the middle of a whole one, so
// that needs just one phase.
pub type Phase =
  | idle
  | whole

  // In steps. The second is skipped if no finaliser is due.
  | finding_the_dead
  | found_the_dead

pub fn Phase.is_in_steps(self) -> Bool { self is :finding_the_dead | :found_the_dead }
