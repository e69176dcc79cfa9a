// Runs one large load and checks its results. test/memory.py measures the memory that it takes.
import ephemeral { Collection }
import ./registry { Toolkit }

fn collect_registries(registry_count: Size, is_touched: Bool) {
  var ui = Toolkit.new(100_000, registry_count)
  totals = ui.collect(:nothing, is_touched, most_steps: 2000)?.totals
  if totals != Collection { reclaimed: 300_001, finalised: 100_000 } { panic("wrong survivors") }
}

fn main() {
  match Env.args() {
    ["untouched", number] if number.to_int() is some(count) => collect_registries(count, false)
    ["touched", number] if number.to_int() is some(count) => collect_registries(count, true)
    else => panic("usage: loads untouched|touched REGISTRIES")
  }
}
