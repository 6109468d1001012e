// Tells apart the flows that have had the same name.
//
// The ideal may still have work left for a flow that's closed. It has to do that at the old weight,
// or other flows could fall many items behind, and the name's next flow mustn't inherit it. So the
// ideal serves tenancies, and closing a busy flow gives its name a new one.

import ./fluid { Fluid }
import ./line { Line }

pub data Tenancy<Flow: Key + Copy + Owned> { flow: Flow, number: Int }

pub type Tenancies<Flow: Key + Copy + Owned> {
  // The number of each name's open tenancy, unless that's 0.
  pub readonly numbers: Map<Flow, Int>,
  last_number: Int = 0,

  // Waiting one call for each name spreads a sweep's cost, at an amortized O(1) steps a call.
  calls_until_sweep: Size = 0,
}

internal fn Tenancies.new() -> Tenancies<Flow> { Tenancies { numbers: Map() } }

// Returns the tenancy that a name stands for.
internal fn Tenancies.current(self, flow: Flow) -> Tenancy<Flow> {
  Tenancy { flow, number: @numbers.get(flow) else 0 }
}

// Gives a name a tenancy that has never been used.
internal fn Tenancies.renew(edit self, flow: Flow) {
  @last_number += 1
  @numbers[flow] = @last_number
}

// Every so often, and whenever the queue is empty, forgets the names that can go back to tenancy 0.
// That's once neither it nor the open one is in use.
internal fn Tenancies.sweep<Flow: Key + Copy + Owned, Item: Owned>(
  edit self,
  ideal: Fluid<Tenancy<Flow>>,
  lines: Map<Tenancy<Flow>, Line<Item>>,
) {
  if @numbers.is_empty() { return }
  if @calls_until_sweep > 0 and not lines.is_empty() {
    @calls_until_sweep -= 1
    return
  }

  @numbers = @numbers.filter((flow, number) => {
    open = Tenancy { flow, number }
    lines.has(open) or ideal.is_busy(open) or ideal.is_busy(Tenancy { flow, number: 0 })
  })

  @calls_until_sweep = @numbers.size
}
