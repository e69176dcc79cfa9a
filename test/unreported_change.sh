#!/usr/bin/env bash
# A collection in steps only hears of a change through `get_to_edit`, so one through `get` mustn't
# compile.
set -euo pipefail
mkdir -p tmp
folder=$(mktemp -d tmp/change.XXXXXX)
trap 'rm -rf "$folder"' EXIT

check() {
  cat > "$folder/main.stet" <<END
import ephemeral { Handle, Traced, TracedHeap, Tracer }

data Widget { children: List<Handle> = [] }

Widget is Traced {
  fn trace(self, edit tracer: Tracer) { tracer.strong_all(@children) }
}

fn main() {
  var heap = TracedHeap<Widget>.new()
  handle = heap.allocate(Widget {})
  if edit heap.$1(handle) is some(widget) { widget.children.push(handle) }
}
END
  stet check "$folder/main.stet" 2>&1
}

check get_to_edit
if output=$(check get); then
  echo "a change through get compiled" >&2
  exit 1
fi
grep -q not-a-place <<< "$output"
