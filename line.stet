// One flow's jobs, oldest first, each with a value. Any of them can leave by its ticket.
//
// A job that leaves from the middle only empties its place. The empty places are swept out once
// they outnumber the others, so that takes an amortized O(log count) steps.

part proofs/line

import ./schedule { Job, all_but }

pub data Slot<T: Owned> { job: Job, value: T }

type Place<T: Owned> { job: Job, value: T? }

pub type Line<T: Owned> {
  places: Deque<Place<T>>,
  pub readonly count: Size,
  pub readonly total_size: i128,
}
  claim are_in_order(@places.items()) and has_full_ends(@places.items())
  claim @count == slots_in(@places.items()).size
  claim @total_size == slots_in(@places.items()).sum(slot => slot.job.size)

// Returns what's waiting, oldest first. The claims below are written in terms of this.
pub spec fn Line.slots(self) -> [Slot<T>] {
  opaque

  claim result.size == @count and result.sum(slot => slot.job.size) == @total_size

  slots_in(@places.items())
}

pub spec fn Line.jobs(self) -> List<Job> { @slots().map(slot => slot.job) }

pub spec fn jobs_in<T: Owned>(line: read Line<T>?) -> [Job] {
  if line is some(waiting) { waiting.jobs() } else { [] }
}

pub fn Line.new() -> Line<T> {
  claim result.slots().size == 0

  Line { places: Deque(), count: 0, total_size: 0 }
}

pub fn Line.first_job(self) -> Job? {
  claim result == @slots().first()?.job

  proof ends_are_slots(@places.items())
  @places.first()?.job
}

pub fn Line.first_value(self) -> read T? {
  claim identical(result, @slots().first()?.value)

  proof ends_are_slots(@places.items())
  (try @places.first()).value
}

pub fn Line.last_job(self) -> Job? {
  claim result == @slots().last()?.job

  proof ends_are_slots(@places.items())
  @places.last()?.job
}

internal fn Line.push(edit self, job: Job, take value: T) {
  proved require every other in @jobs() { other.ticket < job.ticket }
  claim identical(@slots(), (old self).slots() + [Slot { job, value: old value }])

  prove @places.size == 0 or @jobs().has(@places.items()[@places.size - 1].job)
  @places.push_back(Place { job, value })
  @count += 1
  @total_size += job.size
}

internal fn Line.resize_first(edit self, size: Size) {
  proved require @count > 0
  claim @jobs() == [Job { ..(old self).jobs()[0], size }] + (old self).jobs()[1..]

  proof splits_at(@places.items(), 0)
  edit job = @places[0].job
  @total_size -= job.size
  @total_size += size
  job.size = size
  proof splits_at(@places.items(), 0)
  prove identical(@places.items()[1..], (old @places).items()[1..])
}

pub fn Line.pop_first(edit self) -> Slot<T>? {
  claim if result is some(slot) {
    identical([slot] + @slots(), (old self).slots())
  } else {
    @slots().size == 0 and (old self).slots().size == 0
  }

  if @places.is_empty() { return none }
  @remove_at(0)
}

pub fn Line.pop_last(edit self) -> Slot<T>? {
  claim if result is some(slot) {
    identical(@slots() + [slot], (old self).slots())
  } else {
    @slots().size == 0 and (old self).slots().size == 0
  }

  if @places.is_empty() { return none }
  @remove_at(@places.size - 1)
}

// Removes and returns the job that has a ticket, if it's here.
pub fn Line.remove(edit self, ticket: Int) -> Slot<T>? {
  spec before = (old self).slots()
  claim if before.find_where(slot => slot.job.ticket == ticket) is some(at) {
    identical(result, some(before[at])) and identical(@slots(), before.without(at))
  } else {
    result is none and identical(self, old self)
  }

  claim @jobs() == all_but((old self).jobs(), ticket)

  spec places = @places.items()
  at = find(@places, ticket) else return none

  slot = @remove_at(at)
  proof none_has_ticket(places[..at], ticket)
  proof none_has_ticket(places[at + 1..], ticket)
  spec (front, back) = (slots_in(places[..at]), slots_in(places[at + 1..]))
  proof if slot is some(found) { is_found_between(front, found, back) }
  proof if slot is none { none_is_found(front + back, ticket) }
  slot
}

fn Line.remove_at(edit self, at: Size) -> Slot<T>? {
  spec before = (old @places).items()
  require at < @places.size
  spec front = slots_in(before[..at])
  spec back = slots_in(before[at + 1..])

  claim identical((old self).slots(), front + slot_in(before[at]) + back)
  claim identical(@slots(), front + back)
  claim if result is some(slot) {
    identical(slot_in(before[at]), [slot]) and slot.job == before[at].job
  } else {
    before[at].value is none and identical(self, old self)
  }

  proof splits_at(before, at)
  edit place = @places[at]
  slot = Slot { job: place.job, value: try place.value.take() }
  proof splits_at(@places.items(), at)
  prove identical(@places.items()[..at], before[..at])
  prove identical(@places.items()[at + 1..], before[at + 1..])
  @count -= 1
  @total_size -= slot.job.size
  tidy(edit @places, @count)
  slot
}

fn find<T: Owned>(places: Deque<Place<T>>, ticket: Int) -> Size? {
  claim if result is some(at) {
    at < places.size and places.items()[at].job.ticket == ticket
  } else if are_in_order(places.items()) {
    every place in places.items() { place.job.ticket != ticket }
  }

  var low = 0, high = places.size
  while low < high {
    invariant if are_in_order(places.items()) {
      every i in 0..places.size { low <= i < high or places.items()[i].job.ticket != ticket }
    }

    middle = (low + high) / 2
    found = places[middle].job.ticket
    if found == ticket { return middle }
    if found < ticket { low = middle + 1 } else { high = middle }
  }

  none
}

// Drops the empty places at each end, and the rest of them if they outnumber the full ones.
fn tidy<T: Owned>(edit places: Deque<Place<T>>, full: Size) {
  proved require are_in_order(places.items())
  claim are_in_order(places.items()) and has_full_ends(places.items())
  claim identical(slots_in(places.items()), slots_in((old places).items()))

  while places.first() is some(first) and first.value is none {
    decreases places.size

    // An empty place has no slot, so dropping it changes nothing.
    invariant identical(slots_in(places.items()), slots_in((old places).items()))

    _ = places.pop_front()
  }

  while places.last() is some(last) and last.value is none {
    decreases places.size
    invariant places.size == 0 or places.items()[0].value is not none
    invariant identical(slots_in(places.items()), slots_in((old places).items()))

    _ = places.pop_back()
  }

  proof sweeping_keeps_slots(places.items())
  if places.size > 2 * full { places.retain(place => place.value is not none) }
}
