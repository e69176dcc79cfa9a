// Collects each shape at the size that it's given, and logs a line at the end of each phase.
// test/linear.py counts the instructions between those lines.
import ./disposals { Disposal, dispose }
import ./nodes { NodesOn }
import ./shapes { Shape, exercise }

fn exercise_all<cores>(size: Size, budget: Int? = none) {
  for shape in Shape.all {
    exercise(NodesOn<cores>.new(), shape, size, budget, phase => Log.line("{shape} {phase}"))
  }
}

fn dispose_all(size: Size) {
  for disposal in Disposal.all {
    dispose(disposal, size, budget: none)
    Log.line("{disposal} whole")
    dispose(disposal, size, budget: 100)
    Log.line("{disposal} in steps")
  }
}

fn main() {
  match Env.args() {
    ["one_core", number] if number.to_int() is some(size) => exercise_all<1>(size)
    ["any_core", number] if number.to_int() is some(size) => exercise_all<4>(size)
    ["in_steps", number] if number.to_int() is some(size) => exercise_all<1>(size, budget: 100)
    ["withdrawing", number] if number.to_int() is some(size) => dispose_all(size)
    else => panic("usage: phases one_core|any_core|in_steps|withdrawing SIZE")
  }
}
