// Has tenants come and give up for 2 million rounds, beside one that stays. It fails if that takes
// more than twice the memory of the first 200,000, or if the one that stays doesn't get its share.
// Build it with `stet build` and run it. It takes a minute or two.

import fairqueue { FairQueue }
import io

// The resident's weight and size, how many rounds there are to a send, and the fewest of each 5,000
// sends that it may get.
table Load        | weight: Int   | size: Int | rounds_per_send: Int | share: Int {
  timeouts        | 1             | 782       | 10                   | 8
  closed_clients  | 1             | 782       | 10                   | 8
  small_and_large | 1             | 100       | 1                    | 25
  heavy_resident  | 1_000_000_000 | 100       | 1                    | 4999
  large_newcomers | 1             | 100       | 1                    | 4999
}

const resident = 0

fn arrive(edit queue: FairQueue<Int, Int>, load: Load, n: Int) {
  match load {
    :timeouts | :closed_clients => queue.enqueue(n, n, 64 + 7919 * n % 1437)
    :small_and_large => {
      queue.enqueue(-n, n, 10)
      queue.enqueue(n, n, 1000)
    }
    :heavy_resident | :large_newcomers => {
      queue.set_weight(n, 2)
      queue.enqueue(n, n, if load == :heavy_resident { 100 } else { 1_000_000_000 })
    }
  }
}

fn leave(edit queue: FairQueue<Int, Int>, load: Load, n: Int) {
  match load {
    :timeouts => if n > 100 { _ = queue.withdraw_oldest(n - 100) }
    :closed_clients => if n > 100 { _ = queue.close(n - 100) }
    else => for flow in [-n, n] { _ = queue.close(flow) }
  }
}

// Returns the most memory that this process has used, in kB, if the system says.
fn peak_memory() -> Int? {
  status = io.read("/proc/self/status") catch _ { return none }
  line = try status.split('\n').first_where(line => line.starts_with("VmHWM:"))
  (try line.words().get(1)).to_int()
}

fn run(load: Load) -> Bool {
  var queue = FairQueue<Int, Int>.new(:bounded), sends = 0, shares = List<Int>(), early: Int? = none
  queue.set_weight(resident, load.weight)
  for n in 1..=2_000_000 {
    while queue.waiting_count(resident) < 3 { queue.enqueue(resident, 0, load.size) }
    arrive(edit queue, load, n)
    if n % load.rounds_per_send == 0 {
      if sends % 5000 == 0 { shares.push(0) }
      if queue.dequeue()?.flow == resident { shares[sends / 5000] += 1 }
      sends += 1
    }

    leave(edit queue, load, n)
    if n == 200_000 { early = peak_memory() }
  }

  share = shares.min() else 0
  Console.print("{load.name}: at least {share} of each 5,000 sends")
  if early is some(first) and peak_memory() is some(last) {
    Console.print("  {first} kB, and then {last} kB")
    if last > 2 * first { return false }
  } else {
    Console.print("  its memory can't be measured on this system")
  }

  share >= load.share
}

fn main() -> u8 {
  if Load.all.all(load => run(load)) { 0 } else { 1 }
}
