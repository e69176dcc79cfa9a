// A large toolkit's working day, and then the spec's worst case: a chain of a million ephemerons.
// It checks the results and prints the times. An argument of `day`, `steps` or `chains` runs just
// that part.
import ephemeral { Collection, Handle, Progress, Table, Traced, TracedHeap, Tracer, Weak }
import random
import ../tests/support/nodes { add_rooted_table }

const setting_count = 1000
const dialog_count = 1000
const widgets_per_dialog = 500
const children_per_widget = 5
const rounds = 40
const turnover = 50
const lookups = 100_000
const chain_length = 1_000_000
const budget = 10_000

// These are what the first, untuned collector gave.
const day_digest: u64 = 6_163_480_005_040_800_916
const chain_digest: u64 = 11_246_524_810_702_890_572

data Widget { parent: Handle?, children: List<Handle> = [] }
data Binding { widget: Handle, setting: Handle }
type Role = setting | widget(Widget) | tooltip(Handle) | binding(Binding) | link
data Part { id: u32, role: Role }

Part is Traced {
  can_trace_on_any_core = true

  fn trace(self, edit tracer: Tracer) {
    match @role {
      :widget(widget) => {
        if widget.parent is some(parent) { tracer.strong(parent) }
        tracer.strong_all(widget.children)
      }
      :tooltip(owner) => tracer.strong(owner)
      :binding(binding) => {
        tracer.strong(binding.widget)
        tracer.strong(binding.setting)
      }
      :setting | :link => {}
    }
  }
}

type Parts = TracedHeap<Part>

// The first widget is the dialog's root.
data Dialog { widgets: List<Handle>, focus: Weak }

type Toolkit {
  heap: Parts,
  tooltips: Table,
  bindings: Table,
  settings: List<Handle> = [],
  dialogs: List<Dialog> = [],
  rng: random.Rng = random.new(1),
  next_id: u32 = 0,
  digest: Digest = Digest {},
}

// A hash of the ids that were seen, and of their order.
data Digest { hash: u64 = 0 }

fn Digest.add(edit self, id: u32) { @hash = @hash *% 1_000_003 +% u64(id) }

fn part_at(heap: Parts, handle: Handle) -> read Part {
  heap.get(handle) else panic("a reachable part was reclaimed")
}

fn part_to_edit(edit heap: Parts, handle: Handle) -> edit Part {
  heap.get_to_edit(handle) else panic("a reachable part was reclaimed")
}

fn collect(edit heap: Parts, edit digest: Digest, expected: Collection) {
  collection = heap.collect((edit intact, handle) => digest.add(part_at(intact, handle).id))
  if collection != expected { panic("wrong survivors") }
}

fn Toolkit.new() -> Toolkit {
  var heap = Parts.new()
  tooltips = add_rooted_table(edit heap)
  bindings = add_rooted_table(edit heap)
  var ui = Toolkit { heap, tooltips, bindings }
  for _ in 0..setting_count {
    setting = ui.add(:setting)
    ui.heap.root(setting)
    ui.settings.push(setting)
  }

  for _ in 0..dialog_count { ui.open_dialog() }
  ui
}

fn Toolkit.add(edit self, take role: Role) -> Handle {
  @next_id += 1
  @heap.allocate(Part { id: @next_id, role })
}

fn Toolkit.open_dialog(edit self) {
  var widgets = List<Handle>()
  for at in 0..widgets_per_dialog {
    parent = if at == 0 { none } else { widgets[(at - 1) / children_per_widget] }
    widget = @add(:widget(Widget { parent }))
    widgets.push(widget)
    if parent is some(handle) and edit part_to_edit(edit @heap, handle).role is :widget(above) {
      above.children.push(widget)
    }

    if at % 10 == 0 { @heap.register_finaliser(widget) }
    if at % 2 == 0 {
      tooltip = @add(:tooltip(widget))
      @heap.attach(@tooltips, widget, tooltip)
    } else {
      setting = @settings[@rng.below(setting_count)]
      binding = @add(:binding(Binding { widget, setting }))
      @heap.attach(@bindings, widget, binding)
      @heap.register_finaliser(binding)
    }
  }

  @heap.root(widgets[0])
  focus = @heap.weak(widgets[@rng.below(widgets_per_dialog)])
  @dialogs.push(Dialog { widgets, focus })
}

fn Toolkit.replace_dialogs(edit self, count: Size) {
  for _ in 0..count {
    dialog = @dialogs.swap_remove(@rng.below(@dialogs.size))
    @heap.unroot(dialog.widgets[0])
  }

  for _ in 0..count { @open_dialog() }
}

fn Toolkit.look_up(edit self) {
  for _ in 0..lookups {
    dialog = @dialogs[@rng.below(dialog_count)]
    at = @rng.below(widgets_per_dialog)
    tooltip = @heap.attachment(@tooltips, dialog.widgets[at])
    if (tooltip is none) == (at % 2 == 0) { panic("the wrong widgets have tooltips") }
    if tooltip is some(handle) { @digest.add(part_at(@heap, handle).id) }
    if @heap.upgrade(dialog.focus) is none { panic("an open dialog lost its focus") }
  }
}

// Adds the time that the work takes to a total.
fn timed<E>(edit total: Duration, work: fn() fails E) fails E {
  start = Clock.monotonic()
  work()
  total += Clock.monotonic() - start
}

fn print_times(times: [(Str, Duration)]) {
  Console.print("  " + times.map(((part, time)) => "{part} {time.ms()} ms").join(", "))
}

fn garbage_of(dialogs: Size) -> Collection {
  Collection {
    reclaimed: dialogs * widgets_per_dialog * 2,
    finalised: dialogs * (widgets_per_dialog / 2 + widgets_per_dialog / 10),
  }
}

fn working_day() {
  start = Clock.monotonic()
  var ui = Toolkit.new(), replacing = 0s, looking = 0s, collecting = 0s
  building = Clock.monotonic() - start
  expected = garbage_of(turnover)
  for _ in 0..rounds {
    timed(edit replacing, () => ui.replace_dialogs(turnover))
    timed(edit looking, () => ui.look_up())
    timed(edit collecting, () => collect(edit ui.heap, edit ui.digest, expected))
  }

  Console.print("working day")
  print_times([
    ("build", building),
    ("replace", replacing),
    ("look up", looking),
    ("collect", collecting),
  ])

  if ui.digest.hash != day_digest { panic("wrong tooltips or order") }
}

// Takes one step, and adds its time to the list.
fn Toolkit.step(edit self, edit times: List<Duration>) -> Progress {
  start = Clock.monotonic()
  progress =
    @heap.collect_step(budget, (edit intact, handle) => @digest.add(part_at(intact, handle).id))
  times.push(Clock.monotonic() - start)
  progress
}

fn print_steps(title: Str, times: [Duration]) {
  sorted = times.sorted()
  median = sorted[sorted.size / 2].micros()
  longest = sorted[sorted.size - 1].micros()
  total = times.sum(time => time.micros()) / 1000
  Console.print(title)
  Console.print("  {times.size} steps in {total} ms, median {median} µs, longest {longest} µs")
}

// The same day, which has to give the same results.
fn day_in_steps() {
  var ui = Toolkit.new(), times = List<Duration>()
  for _ in 0..rounds {
    ui.replace_dialogs(turnover)
    ui.look_up()
    loop {
      :done(collection) = ui.step(edit times) else continue
      if collection != garbage_of(turnover) { panic("wrong survivors") }
      break
    }
  }

  print_steps("working day in steps", times)
  if ui.digest.hash != day_digest { panic("wrong tooltips or order") }
}

// The dialogs are replaced between steps, so some are left for the next collection.
fn busy_day_in_steps() {
  var ui = Toolkit.new(), times = List<Duration>(), total = Collection { reclaimed: 0 }
  for round in 0..=rounds {
    var dialogs_left = if round < rounds { turnover } else { 0 }
    loop {
      if ui.step(edit times) is :done(collection) {
        total.reclaimed += collection.reclaimed
        total.finalised += collection.finalised
        break
      }

      if dialogs_left > 0 {
        ui.replace_dialogs(1)
        dialogs_left -= 1
      }
    }

    ui.look_up()
  }

  print_steps("working day, with changes between steps", times)
  if total != garbage_of(rounds * turnover) { panic("wrong survivors") }
}

fn days_in_steps() {
  day_in_steps()
  busy_day_in_steps()
}

// Returns the head of a rooted chain, in which each link is the attachment of the one before.
fn build_chain(edit heap: Parts, is_shuffled: Bool, has_finalisers: Bool) -> Handle {
  var rng = random.new(2), links = List<Handle>()
  table = add_rooted_table(edit heap)
  for id in 0..=chain_length {
    link = heap.allocate(Part { id: u32(id), role: :link })
    if has_finalisers { heap.register_finaliser(link) }
    links.push(link)
  }

  rng.shuffle(edit links)
  var order = List.filled_by(chain_length, at => u32(chain_length - 1 - at))
  if is_shuffled { rng.shuffle(edit order) }
  for at in order { heap.attach(table, links[at], links[at + 1]) }
  heap.root(links[0])
  links[0]
}

fn chain(is_shuffled: Bool, has_finalisers: Bool) {
  start = Clock.monotonic()
  var heap = Parts.new(), digest = Digest {}, alive = 0s, dead = 0s
  head = build_chain(edit heap, is_shuffled, has_finalisers)
  building = Clock.monotonic() - start
  for _ in 0..5 {
    timed(edit alive, () => collect(edit heap, edit digest, Collection { reclaimed: 0 }))
  }

  heap.unroot(head)
  reclaimed = chain_length + 1
  expected = Collection { reclaimed, finalised: if has_finalisers { reclaimed } else { 0 } }
  timed(edit dead, () => collect(edit heap, edit digest, expected))

  order = if is_shuffled { "shuffled" } else { "backward" }
  Console.print("{order} chain{if has_finalisers { " with finalisers" } else { "" }}")
  print_times([("build", building), ("alive", alive), ("dead", dead)])
  if has_finalisers and digest.hash != chain_digest { panic("wrong order") }
}

fn chains() {
  for has_finalisers in [false, true] {
    for is_shuffled in [false, true] { chain(is_shuffled, has_finalisers) }
  }
}

fn main() -> u8 {
  match Env.args() {
    [] => {
      working_day()
      days_in_steps()
      chains()
    }
    ["day"] => working_day()
    ["steps"] => days_in_steps()
    ["chains"] => chains()
    else => {
      Log.line("usage: working_day [day | steps | chains]")
      return 2
    }
  }

  0
}
