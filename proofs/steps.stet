// The steps that a Fluid takes. Each changes at most one flow's share. The code is proved to take
// these steps, and the other proofs only need to know what's said here.

part of fluid

spec fn Fluid.keeps_others(self, before: Fluid<Flow>, flow: Flow) -> Bool {
  every other: Flow {
    other == flow or identical(@share(other), before.share(other))
  }
}

// A busy flow has been given another job.
spec fn Fluid.has_appended(self, before: Fluid<Flow>, flow: Flow, job: Job) -> Bool {
  was = before.share(flow) else return false
  identical(@share(flow), some(Share { ..was, unstarted: was.unstarted + [job] }))
    and @keeps_others(before, flow)
    and identical(@overdue, before.overdue)
}

// An idle flow has started a job.
spec fn Fluid.has_woken(self, before: Fluid<Flow>, flow: Flow, job: Job) -> Bool {
  share = @share(flow) else return false
  before.share(flow) is none
    and share.unsent == job
    and share.unstarted.size == 0
    and @keeps_others(before, flow)
    and identical(@overdue, before.overdue)
}

// A busy flow's weight has changed.
spec fn Fluid.has_reweighted(self, before: Fluid<Flow>, flow: Flow) -> Bool {
  was = before.share(flow) else return false
  share = @share(flow) else return false
  identical(share, Share { ..was, finish: share.finish })
    and @keeps_others(before, flow)
    and identical(@overdue, before.overdue)
}

// The sender has had the first overdue job, or a flow's current job if none was overdue.
spec fn Fluid.has_handed_over(self, before: Fluid<Flow>, flow: Flow, size: Size) -> Bool {
  @keeps_others(before, flow)
    and if before.overdue.items().first() is some(late) {
      late.flow == flow
        and late.size == size
        and identical(@overdue.items(), before.overdue.items()[1..])
        and identical(@share(flow), before.share(flow))
    } else {
      @overdue.size == 0
        and before.share(flow) is some(was)
        and was.unsent is some(job)
        and job.size == size
        and identical(@share(flow), some(Share { ..was, unsent: none }))
    }
}

// The time has moved on, though no job has been finished yet.
spec fn Fluid.has_served(self, before: Fluid<Flow>) -> Bool {
  (every flow: Flow { identical(@share(flow), before.share(flow)) })
    and identical(@overdue, before.overdue)
}

// A flow's current job has finished, and it has started its next one or gone idle.
spec fn Fluid.has_finished(self, before: Fluid<Flow>, flow: Flow) -> Bool {
  was = before.share(flow) else return false
  late = if was.unsent is some(job) { [Overdue { flow, size: job.size }] } else { [] }
  @keeps_others(before, flow)
    and identical(@overdue.items(), before.overdue.items() + late)
    and if @share(flow) is some(share) {
      share.unsent is some(job) and was.unstarted == [job] + share.unstarted
    } else {
      was.unstarted.size == 0
    }
}

// The first half of that step.
spec fn Fluid.has_popped(self, before: Fluid<Flow>, done: Current<Flow>) -> Bool {
  late = Overdue { flow: done.flow, size: done.job.size }
  identical(self, Fluid {
    ..before,
    unreleased: @unreleased,
    released: @released,
    overdue: @overdue,
  })
    and @unreleased.is_without(before.unreleased, done.flow)
    and @released.is_without(before.released, done.flow)
    and identical(before.unreleased.get(done.flow) else before.released.get(done.flow), some(done))
    and identical(
      @overdue.items(),
      before.overdue.items() + if before.unreleased.get(done.flow) is none { [] } else { [late] },
    )
}
