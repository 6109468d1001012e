// Why a ticket names just one waiting job, and why each flow's are in order.

part of fluid

spec fn Fluid.is_numbered(self) -> Bool {
  opaque
  every flow: Flow {
    are_oldest_first(@waiting(flow)) and every job in @waiting(flow) {
      job.ticket < @next_ticket and every other: Flow {
        other == flow or every rival in @waiting(other) { rival.ticket != job.ticket }
      }
    }
  }
}

proof fn keeps_numbering<Flow: Key + Copy + Owned>(before: Fluid<Flow>, after: Fluid<Flow>) {
  require before.is_numbered(), after.next_ticket == before.next_ticket
  require every flow: Flow { after.waiting(flow) == before.waiting(flow) }
  claim after.is_numbered()
}

proof fn adding_stays_numbered<Flow: Key + Copy + Owned>(
  before: Fluid<Flow>,
  after: Fluid<Flow>,
  flow: Flow,
  job: Job,
) {
  require before.is_numbered(), job.ticket == before.next_ticket, after.next_ticket > job.ticket
  require after.has_added(before, flow, job)
  claim after.is_numbered()
}

proof fn next_ticket_is_new<Flow: Key + Copy + Owned>(fluid: Fluid<Flow>) {
  require fluid.is_valid()
  claim every flow: Flow {
    every job in fluid.waiting(flow) { job.ticket < fluid.next_ticket }
  }

  claim every late in fluid.overdue.items() { late.job.ticket < fluid.next_ticket }

  overdue_jobs_wait(fluid)
}

proof fn overdue_jobs_wait<Flow: Key + Copy + Owned>(fluid: Fluid<Flow>) {
  claim every late in fluid.overdue.items() { fluid.waiting(late.flow).has(late.job) }
}

// A current job is newer than its flow's overdue ones.
proof fn can_be_overdue<Flow: Key + Copy + Owned>(fluid: Fluid<Flow>, flow: Flow, job: Job) {
  require fluid.is_numbered(), fluid.share(flow)?.unsent == job
  claim every late in fluid.overdue.items() {
    if late.flow == flow { late.job.ticket < job.ticket } else { late.job.ticket != job.ticket }
  }

  spec earlier = jobs_of(fluid.overdue.items(), flow)
  overdue_jobs_wait(fluid)
  overdue.each_is_its_flows(fluid.overdue.items())
  prove fluid.waiting(flow).size > earlier.size and fluid.waiting(flow)[earlier.size] == job
}

proof fn ticket_names_one<Flow: Key + Copy + Owned>(fluid: Fluid<Flow>, flow: Flow, job: Job) {
  require fluid.is_numbered(), fluid.waiting(flow).has(job)
  claim every each: Flow {
    every other in fluid.waiting(each) {
      other.ticket != job.ticket or (each == flow and other == job)
    }
  }
}

// Of three runs of jobs, only one can have a ticket.
proof fn only_one_has(first: [Job], second: [Job], third: [Job], job: Job) {
  spec ticket = job.ticket

  require are_oldest_first(first + second + third)

  claim if first.has(job) {
    all_but(second, ticket) == second and all_but(third, ticket) == third
  }

  claim if second.has(job) {
    all_but(first, ticket) == first and all_but(third, ticket) == third
  }

  claim if third.has(job) {
    all_but(first, ticket) == first and all_but(second, ticket) == second
  }
}

proof fn losing_stays_numbered<Flow: Key + Copy + Owned>(
  before: Fluid<Flow>,
  after: Fluid<Flow>,
  flow: Flow,
  job: Job,
) {
  require before.is_numbered(), after.next_ticket == before.next_ticket
  require after.has_lost(before, flow, job)
  claim after.is_numbered()
}

proof fn resizing_stays_numbered<Flow: Key + Copy + Owned>(
  before: Fluid<Flow>,
  after: Fluid<Flow>,
) {
  require before.is_numbered(), after.next_ticket == before.next_ticket
  require every flow: Flow {
    jobs = after.waiting(flow)
    jobs.size == before.waiting(flow).size
      and every i in 0..jobs.size { jobs[i].ticket == before.waiting(flow)[i].ticket }
  }

  claim after.is_numbered()
}

pub proof fn live_jobs_are_numbered<Flow: Key + Copy + Owned>(fluid: Fluid<Flow>, flow: Flow) {
  require fluid.is_valid()
  claim are_oldest_first(fluid.live(flow))
  claim every job in fluid.live(flow) { job.ticket < fluid.next_ticket }
}

pub proof fn newest_can_leave<Flow: Key + Copy + Owned>(fluid: Fluid<Flow>, flow: Flow) {
  spec jobs = fluid.live(flow)

  require fluid.is_valid(), jobs.size > 0

  claim all_but(jobs, jobs[jobs.size - 1].ticket) == jobs[..jobs.size - 1]

  live_jobs_are_numbered(fluid, flow)
}

pub proof fn first_can_leave<Flow: Key + Copy + Owned>(fluid: Fluid<Flow>, flow: Flow) {
  spec jobs = fluid.live(flow)

  require fluid.is_valid(), jobs.size > 0

  claim all_but(jobs, jobs[0].ticket) == jobs[1..]

  live_jobs_are_numbered(fluid, flow)
}
