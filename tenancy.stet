// Tells apart the flows that have had the same name.
//
// The ideal may still have work left for a flow that's closed. It has to do that at the old weight,
// or other flows could fall many items behind, and the name's next flow mustn't inherit it. So the
// ideal serves tenancies, and closing a busy flow gives its name a new one.

pub data Tenancy<Flow: Key + Copy + Owned> { flow: Flow, number: Int }

pub type Tenancies<Flow: Key + Copy + Owned> {
  // The number of each name's open tenancy, unless that's 0.
  numbers: Map<Flow, Int>,
  last_number: Int = 0,
}

internal fn Tenancies.new() -> Tenancies<Flow> { Tenancies { numbers: Map() } }

// Returns the tenancy that a name stands for.
internal fn Tenancies.current(self, flow: Flow) -> Tenancy<Flow> {
  Tenancy { flow, number: @numbers.get(flow) else 0 }
}

// Gives a name a tenancy that has never been used.
internal fn Tenancies.renew(edit self, flow: Flow) {
  @last_number += 1
  @numbers[flow] = @last_number
}
