#!/bin/sh
# Imports the package into a new program, as a user would, and expects no warning about it.
# `Heap.allocate` is inlined there, so a `require` that it can't prove is reported to the user.
#
# The program has no claims, so it should have nothing to prove. It would have to prove the whole
# collector again if a `pub` function had a `proved require`, even in a private module.
set -eu

package=$PWD
program=$(mktemp -d)
trap 'rm -rf "$program"' EXIT
cd "$program"

stet new . tool empty > /dev/null
stet add "$package" local/mostlycopy > /dev/null 2>&1
cat > src/main.stet <<'STET'
import local/mostlycopy { FieldCount, Handle, Heap, Layout }

fn main() {
  var heap = Heap.new(), counts = Map<Handle, Int>()
  latest = heap.strong_handle(mostlycopy.null)
  for argument in Env.args() {
    count = FieldCount.of(argument.to_int() else continue) else continue
    if not heap.give_back(heap.allocate(Layout { numbers: count })) { continue }
    object = heap.allocate(Layout { references: count, numbers: 2 })
    heap.set_reference(object, count - 1, object)
    heap.set_number(heap.reference(object, 0), 1, heap.number(object, 0))
    if heap.should_collect() { Console.print("{heap.collect([object])}") }
    Console.print("{heap.layout(heap.find(object + 1) else object).references}")
    counts[heap.weak_handle(object)] = count
    heap.set_target(latest, object)
    for handle in heap.collect([]).cleared {
      Console.print("{handle == latest} {heap.target(handle)} {counts.swap_remove(handle) else 0}")
      heap.release(handle)
    }
  }
}
STET

stet check -v > report 2>&1 || { cat report; exit 1; }
stet build >> report 2>&1 || { cat report; exit 1; }
stet prove >> report 2>&1 || { cat report; exit 1; }
if grep -E 'unproved|^Proved' report; then exit 1; fi
