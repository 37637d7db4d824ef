// Remembers the speeds that a replay has been given, so that it can take the same steps again.

import ./scheduler { Speeds }

// A time is how many steps had run.
type Change { time: Size, speeds: Speeds }

// These are in order of time, and the first is the start's. Copies share them.
pub type SpeedChanges { changes: Frozen<List<Change>> }

pub fn SpeedChanges.new(speeds: Speeds) -> SpeedChanges {
  SpeedChanges { changes: Frozen.of([Change { time: 0, speeds }]) }
}

// Adds a change, in place of any at that time or later.
pub fn SpeedChanges.set(edit self, time: Size, speeds: Speeds) {
  kept = @count_before(time)
  @changes.edit_value(changes => {
    changes.truncate(kept)
    changes.push(Change { time, speeds })
  })
}

// The speeds that were given at just this time.
pub fn SpeedChanges.at(self, time: Size) -> Speeds? {
  change = try @changes.get(@count_before(time))
  if change.time == time { change.speeds } else { none }
}

pub fn SpeedChanges.time_after(self, time: Size) -> Size? {
  @changes.get(@count_before(time + 1))?.time
}

fn SpeedChanges.count_before(self, time: Int) -> Size {
  @changes.partition_point(change => change.time < time)
}
