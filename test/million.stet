// Collects heaps of a million objects in awkward shapes, checks the results and prints the times.
// An argument sets another size.
import ../tests/support/disposals { Disposal, dispose }
import ../tests/support/nodes { NodesOn }
import ../tests/support/shapes { Shape, exercise }

// This is five seconds for a million objects. It has to allow for a busy machine, so the tight
// limits are in linear.py, which counts instructions.
const limit_per_object = 5us

// Prints each shape's times, and returns whether they're all within the limit.
fn measure<cores>(title: Str, size: Size, budget: Int? = none) -> Bool {
  print_row(title, ["all alive", "all dead", "afterward"])
  Shape.all.all(shape => {
    var times = List<Duration>(), start = Clock.monotonic()
    exercise(NodesOn<cores>.new(), shape, size, budget, phase => {
      if phase is not :built { times.push(Clock.monotonic() - start) }
      start = Clock.monotonic()
    })

    print_row(shape.name, times.map(time => "{time.ms()} ms"))
    times.all(time => time <= limit_per_object * size)
  })
}

// These times include building the heap and collecting it.
fn measure_withdrawing(size: Size) -> Bool {
  print_row("WITHDRAWING", ["whole", "in steps"])
  budgets: List<Int?> = [none, 10_000]
  Disposal.all.all(disposal => {
    times = budgets.map(budget => {
      start = Clock.monotonic()
      dispose(disposal, size, budget)
      Clock.monotonic() - start
    })

    print_row(disposal.name, times.map(time => "{time.ms()} ms"))
    times.all(time => time <= limit_per_object * size)
  })
}

fn print_row(title: Str, cells: [Text]) {
  Console.print(title.pad_end(26) + cells.map(cell => cell.pad_start(12)).join(""))
}

fn requested_size() -> Size? {
  match Env.args() {
    [] => 1_000_000
    [argument] if argument.to_int() is some(size) and size >= 1000 => Size.of(size)
    else => none
  }
}

fn main() -> u8 {
  size = requested_size() else {
    Log.line("usage: million [number of objects, at least 1000]")
    return 2
  }

  is_quick = measure<1>("TRACED ON ONE CORE", size)
    and measure<4>("TRACED ON ANY CORE", size)
    and measure<1>("IN STEPS OF 10,000", size, budget: 10_000)
    and measure_withdrawing(size)
  if is_quick { return 0 }
  Log.line("the last shape took too long")
  1
}
