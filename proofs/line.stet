// Why the empty places change nothing that a line's user can see.

part of line

spec fn slots_in<T: Owned>(places: [Place<T>]) -> [Slot<T>] {
  places.flat_map(place => slot_in(place))
}

spec fn slot_in<T: Owned>(place: Place<T>) -> List<Slot<T>> {
  if place.value is some(value) { [Slot { job: place.job, value }] } else { [] }
}

spec fn are_in_order<T: Owned>(places: [Place<T>]) -> Bool {
  every j in 0..places.size {
    every i in 0..j { places[i].job.ticket < places[j].job.ticket }
  }
}

spec fn has_full_ends<T: Owned>(places: [Place<T>]) -> Bool {
  places.size == 0 or (places[0].value is not none and places[places.size - 1].value is not none)
}

proof fn splits_at<T: Owned>(places: [Place<T>], at: Int) {
  require 0 <= at < places.size
  claim identical(
    slots_in(places),
    slots_in(places[..at]) + slot_in(places[at]) + slots_in(places[at + 1..]),
  )
}

proof fn ends_are_slots<T: Owned>(places: [Place<T>]) {
  spec slots = slots_in(places)

  require has_full_ends(places)

  claim (slots.size == 0) == (places.size == 0)
  claim if places.size > 0 {
    identical(slot_in(places[0]), [slots[0]])
      and identical(slot_in(places[places.size - 1]), [slots[slots.size - 1]])
  }

  if places.size > 0 { splits_at(places, 0) }
}

proof fn sweeping_keeps_slots<T: Owned>(places: [Place<T>]) {
  spec full = places.filter(place => place.value is not none)

  require are_in_order(places)

  claim identical(slots_in(full), slots_in(places)) and are_in_order(full) and has_full_ends(full)
}

proof fn none_has_ticket<T: Owned>(places: [Place<T>], ticket: Int) {
  require every place in places { place.job.ticket != ticket }
  claim every slot in slots_in(places) { slot.job.ticket != ticket }

  if places.size > 0 { none_has_ticket(places[1..], ticket) }
}

proof fn none_is_found<T: Owned>(slots: [Slot<T>], ticket: Int) {
  require every slot in slots { slot.job.ticket != ticket }
  claim all_but(slots.map(slot => slot.job), ticket) == slots.map(slot => slot.job)
}

proof fn is_found_between<T: Owned>(front: [Slot<T>], found: Slot<T>, back: [Slot<T>]) {
  spec whole = front + [found] + back
  spec ticket = found.job.ticket

  require every slot in front { slot.job.ticket != ticket }
  require every slot in back { slot.job.ticket != ticket }

  claim whole.find_where(slot => slot.job.ticket == ticket) == front.size
  claim identical(whole.without(front.size), front + back)
  claim all_but(whole.map(slot => slot.job), ticket) == (front + back).map(slot => slot.job)
}
