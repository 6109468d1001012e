#!/bin/sh
# Releases a program that adds the package, with a type of its own for flows. Its release mustn't
# have to prove the package's claims again, which is slow and can fail for a new type.
# Run it from the top of the project. It takes over a minute the first time.
set -eu

package=$(pwd)
program=$(mktemp -d)
trap 'rm -rf "$program"' EXIT
cd "$program"
stet new . tool empty
stet add "$package" acme/fairqueue
cat > src/main.stet <<'END'
import acme/fairqueue { FairQueue }

data Customer { name: Text, plan: u8 }

fn main() {
  ann = Customer { name: "ann", plan: 1 }
  var queue = FairQueue<Customer, Text>.new(:bounded)
  queue.set_weight(ann, 2)
  queue.enqueue(ann, "a1", 100)
  queue.enqueue(ann, "a2", 100)
  queue.enqueue(Customer { name: "bo", plan: 2 }, "b1", 100)
  receipt = queue.enqueue_with_receipt(ann, "a3", 100)
  Console.print("withdrew {queue.withdraw(receipt)?.item else "nothing"}")
  while queue.dequeue() is some(next) { Console.print("{next.item} {queue.lead(ann)}") }
}
END

stet release > release.txt 2>&1 || { cat release.txt; exit 1; }
if grep -E '^Proved|long search' release.txt; then exit 1; fi
test "$(out/main)" = "withdrew a3
a1 100/3
b1 -100/3
a2 0"
