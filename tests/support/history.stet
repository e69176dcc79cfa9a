// A history is changes to a heap, with collections among them. author.stet makes one up, and
// real_player.stet and ../plain/player.tests each play it in their own heap. Objects go by ids,
// which count up from 0 in the order of allocation.

pub type Change =
  | allocate
  | allocate_table
  | root(Int)
  | unroot(Int)
  | link(Int, Int)
  | unlink(Int)
  | add_ephemeron(Int, Int, Int)
  | attach(Int, Int, Int)
  | detach(Int, Int)
  | register_finaliser(Int)
  | withdraw_finaliser(Int)
  | make_weak(Int)

// The first finaliser makes the changes. If there's a limit, the last that it allows fails.
pub data Script { changes: List<Change> = [], limit: Size? = none }

// All that a caller can see. `counts` has the numbers reclaimed and postponed, unless it failed.
pub data Sight {
  finalised: List<Int> = [],
  counts: (Size, Size)? = none,
  refusals: List<Text> = [],
  withdrawals: List<Bool> = [],
  present: List<Bool> = [],
  weak_references: List<Bool> = [],
  entries: List<(Int, Int, Int)> = [],
}
