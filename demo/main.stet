// Three tenants share one sender. Video has half of it, but never gets that half in one burst, and
// mail's late arrival is served promptly without making up for the time that it was away.

import fairqueue { FairQueue }

const tenants: List<Text> = ["video", "chat", "mail"]

fn send_next(edit queue: FairQueue<Text, Text>) {
  next = queue.dequeue() else return
  var row = "{next.item.pad_end(10)}{"{next.size}".pad_start(4)}"
  for tenant in tenants { row.add("{queue.lead(tenant)}".pad_start(9)) }
  Console.print(row)
}

fn main() {
  var queue = FairQueue<Text, Text>.new(:bounded)
  queue.set_weight("video", 2)
  for n in 1..=6 { queue.enqueue("video", "frame {n}", 300) }
  for n in 1..=4 { queue.enqueue("chat", "message {n}", 200) }

  Console.print("sent      size    video     chat     mail  (ahead of the ideal)")
  for _ in 0..4 { send_next(edit queue) }

  queue.enqueue("mail", "letter 1", 100)
  queue.enqueue("mail", "letter 2", 500)
  while not queue.is_empty() { send_next(edit queue) }
}
