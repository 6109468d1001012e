// Tells apart the flows that have had the same name.
//
// The ideal may still have work left for a flow that's closed. It has to do that at the old weight,
// or other flows could fall many items behind, and the name's next flow mustn't inherit it. So the
// ideal serves tenancies, and closing a busy flow gives its name a new one.

import ./fluid { Fluid }
import ./line { Line }

pub data Tenancy<Flow: Key + Copy + Owned> { flow: Flow, number: Int }

pub type Tenancies<Flow: Key + Copy + Owned> {
  // The number of each name's open tenancy, unless that's 0.
  pub readonly numbers: Map<Flow, Int>,
  pub readonly last_number: Int = 0,

  // Waiting one call for each name spreads a sweep's cost, at an amortized O(1) steps a call.
  calls_until_sweep: Size = 0,
}
  claim @last_number >= 0 and every _, number in @numbers { 0 < number <= @last_number }

internal fn Tenancies.new() -> Tenancies<Flow> { Tenancies { numbers: Map() } }

// Returns the tenancy that a name stands for.
internal fn Tenancies.current(self, flow: Flow) -> Tenancy<Flow> {
  Tenancy { flow, number: @numbers.get(flow) else 0 }
}

// Gives a name a tenancy that has never been used.
internal fn Tenancies.renew(edit self, flow: Flow) {
  @last_number += 1
  @numbers[flow] = @last_number
}

// Every so often, and whenever the queue is empty, forgets the names that can go back to tenancy 0.
// That's once neither it nor the open one is in use.
internal fn Tenancies.sweep<Flow: Key + Copy + Owned, Item: Owned>(
  edit self,
  ideal: Fluid<Tenancy<Flow>>,
  lines: Map<Tenancy<Flow>, Line<Item>>,
) {
  claim @last_number == old @last_number and @has_only_forgotten(old self, ideal, lines)

  if @numbers.is_empty() { return }
  if @calls_until_sweep > 0 and not lines.is_empty() {
    @calls_until_sweep -= 1
    return
  }

  @numbers = @numbers.filter((flow, number) => {
    open = Tenancy { flow, number }
    lines.has(open) or ideal.is_busy(open) or ideal.is_busy(Tenancy { flow, number: 0 })
  })

  @calls_until_sweep = @numbers.size
}

// Whether each name has the tenancy that it had, or has gone from one that isn't in use to one that
// isn't busy.
pub spec fn Tenancies.has_only_forgotten<Flow: Key + Copy + Owned, Item: Owned>(
  self,
  before: Tenancies<Flow>,
  ideal: Fluid<Tenancy<Flow>>,
  lines: Map<Tenancy<Flow>, Line<Item>>,
) -> Bool {
  every flow: Flow {
    (was, now) = (before.current(flow), @current(flow))
    now == was
      or (not lines.has(was) and ideal.busy_weight(was) == 0 and ideal.busy_weight(now) == 0)
  }
}
