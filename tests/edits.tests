// However often the heap is edited, a collection's steps and memory stay in proportion to it.
import ephemeral { Collection }
import ./support/registry { Toolkit }

test "touching a registry doesn't multiply the steps, when the last finaliser revives everything" {
  var ui = Toolkit.new(16_000, registry_count: each(1, 2))
  outcome = ui.collect(:dialog_at_the_end, is_touched: true, most_steps: 2000)
  expect outcome?.totals == Collection { reclaimed: 0, finalised: 16_000 }
}

test "touching a registry doesn't multiply the steps, when each finaliser revives its widget" {
  var ui = Toolkit.new(16_000, registry_count: each(1, 2))
  outcome = ui.collect(:each_widget, is_touched: true, most_steps: 2000)
  expect outcome?.totals == Collection { reclaimed: 1, finalised: 16_000 }
}
