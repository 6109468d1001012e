// Counts the turns that have gone, and knows which of those since any count finishes last.
//
// A job that waits falls behind by what those turns are ahead by. So that's how long the fluid has
// to go on allowing for the job, if its item is withdrawn.

import ./virtual_time { Scale, VirtualTime }

// A turn that finishes later than all that have gone since.
type Peak { number: Int, finish: Frozen<VirtualTime> }

pub type Sends { pub readonly count: Int = 0, peaks: List<Peak> = [] }
  claim every peak in @peaks { peak.number <= @count }
  claim every j in 0..@peaks.size {
    every i in 0..j {
      @peaks[i].number < @peaks[j].number and @peaks[j].finish.is_before(@peaks[i].finish.value)
    }
  }

// Whether a turn that has gone since the count was `since` finishes after `time`.
pub spec fn Sends.outlasts(self, since: Int, time: Int, scale: Scale) -> Bool {
  opaque

  claim if result { since < @count }

  any peak in @peaks { peak.number > since and peak.finish.on(scale) > time }
}

internal fn Sends.new() -> Sends { Sends {} }

// Counts a turn. It needs no finish if the fluid has already finished it.
internal fn Sends.add(edit self, finish: Frozen<VirtualTime>?) {
  claim @count == old @count + 1
  claim every scale: Scale {
    every since: Int {
      every time: Int {
        @outlasts(since, time, scale)
          == ((old self).outlasts(since, time, scale)
            or (since < @count and finish is some(end) and end.on(scale) > time))
      }
    }
  }

  @count += 1
  end = finish else return
  kept = @peaks.partition_point(peak => peak.finish.compare(end.value) > 0)
  @peaks.truncate(kept)
  @peaks.push(Peak { number: @count, finish: end })
}

// Returns the last finish among the turns that have gone since the count was `since`.
internal fn Sends.last_finish(self, since: Int) -> Frozen<VirtualTime>? {
  claim every scale: Scale {
    every time: Int {
      @outlasts(since, time, scale) == (result is some(end) and end.on(scale) > time)
    }
  }

  @peaks.get(@peaks.partition_point(peak => peak.number <= since))?.finish
}

// Drops the finishes, which mean nothing once the time has started again.
internal fn Sends.forget(edit self) {
  claim @count == old @count

  @peaks.clear()
}
