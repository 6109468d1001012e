// Why the empty places change nothing that a line's user can see.

part of line

spec fn slots_in<T: Owned>(places: [Place<T>]) -> [Slot<T>] {
  places.flat_map(place => slot_in(place))
}

spec fn slot_in<T: Owned>(place: Place<T>) -> List<Slot<T>> {
  if place.value is some(value) { [Slot { job: place.job, value }] } else { [] }
}

spec fn are_in_order<T: Owned>(places: [Place<T>]) -> Bool {
  every j in 0..places.size {
    every i in 0..j { places[i].job.ticket < places[j].job.ticket }
  }
}

spec fn has_full_ends<T: Owned>(places: [Place<T>]) -> Bool {
  places.size == 0 or (places[0].value is not none and places[places.size - 1].value is not none)
}
