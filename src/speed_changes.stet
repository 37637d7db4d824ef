// Remembers the speeds that a replay has been given, so that it can take the same steps again.

import ./scheduler { Speeds }
import ./shared_list { SharedList }

// A time is how many steps had run.
type Change { time: Size, speeds: Speeds }

// These are in order of time, and the first is the start's. Copies share them.
pub type SpeedChanges { changes: SharedList<Change> }

pub fn SpeedChanges.new(speeds: Speeds) -> SpeedChanges {
  var changes = SharedList<Change>.new()
  changes.end_with(0, Change { time: 0, speeds })
  SpeedChanges { changes }
}

// Adds a change, in place of any at that time or later.
pub fn SpeedChanges.set(edit self, time: Size, speeds: Speeds) {
  @changes.end_with(@count_before(time), Change { time, speeds })
}

// The speeds that were given at just this time.
pub fn SpeedChanges.at(self, time: Size) -> Speeds? {
  change = try @changes.get(@count_before(time))
  if change.time == time { change.speeds } else { none }
}

pub fn SpeedChanges.time_after(self, time: Size) -> Size? {
  @changes.get(@count_before(time + 1))?.time
}

fn SpeedChanges.count_before(self, time: Int) -> Size {
  var low = 0, high = @changes.size()
  while low < high {
    middle = (low + high) / 2
    change = @changes.get(middle) else panic("that's below the size")
    if change.time < time { low = middle + 1 } else { high = middle }
  }

  low
}
