// Plays large histories, whose finalisers revive objects, change the heap and fail, and prints all
// that a caller would see. test/cores.sh runs it on real threads.
import ./author { Author }
import ./nodes { Nodes, NodesOn }
import ./real_player { RealPlayer }

const seeds = 3
const rounds = 4
const clump_size = 30_000

// What has to happen somewhere in the histories, for them to be worth running.
type Event = revival | failure | postponement

fn play<cores>(take heap: NodesOn<cores>, seed: Int, edit events: Set<Event>) {
  var author = Author.new(seed, has_other_holders: seed % 3 != 0), player = RealPlayer.new()
  for _ in 0..rounds {
    changes = author.round(clump_size)
    sight = player.play(edit heap, changes, author.busy_script())
    Console.print("{sight}")

    (_, postponed) = sight.counts else {
      events.add(:failure)
      continue
    }

    present = player.present(heap)
    if sight.finalised.any(id => present[id]) { events.add(:revival) }
    if postponed > 0 { events.add(:postponement) }
  }
}

fn main() {
  var events = Set<Event>()
  for seed in 0..seeds {
    play(Nodes.new(), seed, edit events)
    play(NodesOn<4>.new(), seed, edit events)
  }

  for event in Event.all {
    if not events.has(event) { panic("no history had a {event}") }
  }
}
