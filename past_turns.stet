// Counts the turns that have gone, and knows which of those since any count finishes last. A turn
// is an item that's sent, a gap that's passed or a part of a debt that's repaid.
//
// A job that waits falls behind by what those turns are ahead by. So that's how long the fluid has
// to go on allowing for the job, if its item is withdrawn.

import ./virtual_time { Instant, Scale, VirtualTime }

// A turn that finishes later than all that have gone since.
type Peak { number: Int, finish: Frozen<VirtualTime> }

pub type PastTurns { pub readonly count: Int = 0, peaks: List<Peak> = [] }
  claim every peak in @peaks { peak.number <= @count }
  claim every j in 0..@peaks.size {
    every i in 0..j { @peaks[i].number < @peaks[j].number }
  }
  claim every scale: Scale { are_falling(@peaks, scale) }

spec fn are_falling(peaks: [Peak], scale: Scale) -> Bool {
  every j in 0..peaks.size {
    every i in 0..j { peaks[j].finish.on(scale) <= peaks[i].finish.on(scale) }
  }
}

// Whether a turn that has gone since the count was `since` finishes after an instant.
pub spec fn PastTurns.outlasts(self, since: Int, at: Instant) -> Bool {
  opaque

  claim if result { since < @count }

  any peak in @peaks { peak.number > since and peak.finish.on(at.scale) > at.time }
}

// Whether this has every turn that `before` had.
pub spec fn PastTurns.follows(self, before: PastTurns) -> Bool {
  @count >= before.count and every at: Instant {
    every since: Int { @outlasts(since, at) or not before.outlasts(since, at) }
  }
}

// Whether one more turn has gone.
pub spec fn PastTurns.has_added(self, before: PastTurns, finish: Frozen<VirtualTime>?) -> Bool {
  @count == before.count + 1 and every at: Instant {
    every since: Int {
      @outlasts(since, at)
        == (before.outlasts(since, at)
          or (since < @count and finish is some(end) and end.on(at.scale) > at.time))
    }
  }
}

internal fn PastTurns.new() -> PastTurns { PastTurns {} }

// Counts a turn. It needs no finish if the fluid has already finished it.
internal fn PastTurns.add(edit self, finish: Frozen<VirtualTime>?) {
  claim @has_added(old self, finish)

  @count += 1
  end = finish else return
  drop_outlasted(edit @peaks, end.value)
  @peaks.push(Peak { number: @count, finish: end })
}

// Drops the peaks that finish no later than `end`.
fn drop_outlasted(edit peaks: List<Peak>, end: VirtualTime) {
  claim has_dropped(peaks, old peaks, end)
  claim every scale: Scale {
    peaks.size == 0 or peaks[peaks.size - 1].finish.on(scale) >= end.on(scale)
  }

  while peaks.last() is some(last) {
    decreases peaks.size

    // The new turn outlasts each that has gone, so no answer depends on them.
    invariant has_dropped(peaks, old peaks, end)

    proof virtual_time.steps_keep_order(last.finish.value, end)
    if last.finish.compare(end) > 0 { return }
    _ = peaks.pop()
  }
}

spec fn has_dropped(peaks: [Peak], before: [Peak], end: VirtualTime) -> Bool {
  peaks.size <= before.size and identical(peaks, before[..peaks.size]) and every scale: Scale {
    every i in peaks.size..before.size { before[i].finish.on(scale) <= end.on(scale) }
  }
}

// Returns the last finish among the turns that have gone since the count was `since`.
internal fn PastTurns.last_finish(self, since: Int) -> Frozen<VirtualTime>? {
  claim every at: Instant {
    @outlasts(since, at) == (result is some(end) and end.on(at.scale) > at.time)
  }

  first = @peaks.partition_point(peak => peak.number <= since)
  @peaks.get(first)?.finish
}

// Drops the finishes, which mean nothing once the time has started again.
internal fn PastTurns.forget(edit self) {
  claim @count == old @count

  @peaks.clear()
}
