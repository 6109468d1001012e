type Flow = Int where 0 <= it < 12
type Work = Int where 0 <= it <= 5
type Step = replace(Flow, Work) | remove(Flow) | remove_first

data Listed { work: Int, ticket: Int, flow: Int }

test "a schedule agrees with a sorted list" (steps: List<Step>) {
  var schedule = Schedule<Int>.new(), model = List<Listed>()
  for ticket, step in steps {
    if step is :replace(flow, _) | :remove(flow) {
      expect schedule.remove(flow)?.job.ticket == model.first_where(job => job.flow == flow)?.ticket
      model.retain(job => job.flow != flow)
    }

    if step is :replace(flow, work) {
      finish = Frozen.of(VirtualTime.zero(3).after(work))
      schedule.add(Current { flow: Int(flow), job: Job { ticket, size: 0 }, finish })
      model.push(Listed { work, ticket, flow })
      model.sort_by(job => (job.work, job.ticket))
    }

    if step is :remove_first {
      expect schedule.remove_first()?.flow == model.first()?.flow
      if not model.is_empty() { _ = model.remove(0) }
    }

    expect schedule.first()?.flow == model.first()?.flow
  }
}
