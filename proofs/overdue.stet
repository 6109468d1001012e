// Why a job that arrives or leaves out of turn leaves each flow's jobs in order.

part of overdue

spec fn has_distinct_tickets<Flow: Key + Copy + Owned>(
  entries: [Entry<(Int, Int), Late<Flow>>],
) -> Bool {
  every j in 0..entries.size {
    every i in 0..j { entries[i].key.1 != entries[j].key.1 }
  }
}

// Where a key is, or would go, among keys that are in order.
proof fn splits_at_key<Flow: Key + Copy + Owned>(
  entries: [Entry<(Int, Int), Late<Flow>>],
  key: (Int, Int),
) {
  spec at = sorted.count_below(entries, key)

  require sorted.is_ascending(entries)

  claim every i in 0..entries.size { (i < at) == (entries[i].key < key) }

  if entries.size > 0 { splits_at_key(entries[1..], key) }
}

proof fn putting_adds_one<Flow: Key + Copy + Owned>(
  before: [Entry<(Int, Int), Late<Flow>>],
  after: [Entry<(Int, Int), Late<Flow>>],
  added: Entry<(Int, Int), Late<Flow>>,
) {
  spec late = added.value

  require sorted.is_ascending(before), has_distinct_tickets(before)
  require identical(after, sorted.with_entry(before, added))
  require every entry in before {
    entry.key.0 <= added.key.0
      and entry.key.1 != added.key.1
      and (entry.value.flow != late.flow or entry.key.1 < added.key.1)
  }

  claim has_distinct_tickets(after)
  claim every entry in after { entry == added or before.has(entry) }
  claim after.has(added) and every entry in before { after.has(entry) }
  claim has_gained(after.map(entry => entry.value), before.map(entry => entry.value), late)

  spec at = sorted.count_below(before, added.key)
  prove identical(after, before[..at] + [added] + before[at..])

  spec items = before.map(entry => entry.value)
  inserting_gains(items[..at], late, items[at..])
}

proof fn inserting_gains<Flow: Key + Copy + Owned>(
  front: [Late<Flow>],
  late: Late<Flow>,
  back: [Late<Flow>],
) {
  require every other in back { other.flow != late.flow }
  claim has_gained(front + [late] + back, front + back, late)

  prove jobs_of(back, late.flow).size == 0
}

proof fn removing_takes_one<Flow: Key + Copy + Owned>(
  before: [Entry<(Int, Int), Late<Flow>>],
  after: [Entry<(Int, Int), Late<Flow>>],
  key: (Int, Int),
) {
  require sorted.is_ascending(before), has_distinct_tickets(before)
  require identical(after, sorted.without_key(before, key))
  require every entry in before { entry.key.1 == entry.value.job.ticket }
  require any entry in before { entry.key == key }

  claim has_distinct_tickets(after) and every entry in after { before.has(entry) }
  claim every entry in before { entry.key == key or after.has(entry) }
  claim has_lost(after.map(entry => entry.value), before.map(entry => entry.value), key.1)

  spec at = sorted.count_below(before, key)
  splits_at_key(before, key)
  prove at == sorted.index_of(before, key)
  prove identical(after, before[..at] + before[at + 1..])

  spec items = before.map(entry => entry.value)
  deleting_loses(items[..at], items[at], items[at + 1..])
}

proof fn deleting_loses<Flow: Key + Copy + Owned>(
  front: [Late<Flow>],
  late: Late<Flow>,
  back: [Late<Flow>],
) {
  spec whole = front + [late] + back
  spec ticket = late.job.ticket

  require every other in front { other.job.ticket != ticket }
  require every other in back { other.job.ticket != ticket }

  claim has_lost(front + back, whole, ticket)

  prove whole[front.size] == late
  prove every flow: Flow {
    jobs_of(front + back, flow) == all_but(jobs_of(whole, flow), ticket)
  } by {
    prove all_but(jobs_of(front, flow), ticket) == jobs_of(front, flow)
    prove all_but(jobs_of(back, flow), ticket) == jobs_of(back, flow)
  }
}

pub proof fn each_is_its_flows<Flow: Key + Copy + Owned>(items: [Late<Flow>]) {
  claim every late in items { jobs_of(items, late.flow).has(late.job) }
}
