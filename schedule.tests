type Flow = Int where 0 <= it < 12
type Work = Int where 0 <= it <= 5
type Step = put(Flow, Work) | replace(Flow, Work) | remove(Flow) | remove_first

data Listed { work: Int, ticket: Int, flow: Int }

test "a schedule agrees with a sorted list" (steps: List<Step>) {
  var schedule = Schedule<Int>.new(), model = List<Listed>()
  for ticket, step in steps {
    if step is :replace(flow, _) | :remove(flow) {
      expect schedule.remove(flow)?.job.ticket == model.first_where(job => job.flow == flow)?.ticket
      model.retain(job => job.flow != flow)
    }

    if step is :put(flow, work) | :replace(flow, work) {
      model.retain(job => job.flow != flow)
      finish = Frozen.of(VirtualTime.zero(3).after(work))
      schedule.put(Current { flow: Int(flow), job: Job { ticket, size: 0 }, finish })
      model.push(Listed { work, ticket, flow })
      model.sort_by(job => (job.work, job.ticket))
    }

    if step is :remove_first {
      expect schedule.remove_first()?.flow == model.first()?.flow
      if not model.is_empty() { _ = model.remove(0) }
    }

    expect schedule.first()?.flow == model.first()?.flow
  }
}

// Flow 0's job stays at the root, so no other entry ever reaches it.
test "removed jobs don't pile up, even if the same one keeps coming back" {
  var schedule = Schedule<Int>.new()
  flows = each(1, 1000)
  for n in 0..1000 {
    flow = if n == 0 { 0 } else { 1 + n % flows }
    finish = Frozen.of(VirtualTime.zero(1).after(flow))
    schedule.put(Current { flow, job: Job { ticket: flow, size: 0 }, finish })
    if n > 0 { expect schedule.remove(flow)?.flow == flow }
    expect schedule.heap.size <= 2
  }

  expect schedule.remove_first()?.flow == 0 and schedule.first() is none
}

test "replaced jobs don't pile up" {
  var schedule = Schedule<Int>.new()
  for n in 0..1000 {
    flow = min(n, 1)
    finish = Frozen.of(VirtualTime.zero(1).after(n))
    schedule.put(Current { flow, job: Job { ticket: flow, size: 0 }, finish })
    expect schedule.heap.size <= 4
  }
}
