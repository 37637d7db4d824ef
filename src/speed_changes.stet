// Remembers the speeds that a replay has been given, so that it can take the same steps again.

import ./scheduler { Speeds }
import ./shared_list { SharedList }

// A time is how many steps had run.
type Change { time: Size, speeds: Speeds }

// These are in order of time, and the first is the start's. Copies share them.
pub type SpeedChanges { changes: SharedList<Change> }
  claim @changes.get(0)?.time == 0
  claim every a: Size, b: Size {
    if a < b and @changes.get(b) is some(later) {
      @changes.get(a) is some(earlier) and earlier.time < later.time
    }
  }

pub fn SpeedChanges.new(speeds: Speeds) -> SpeedChanges {
  claim every time: Int {
    result.given_at(time) == if time == 0 { speeds } else { none }
  }

  var changes = SharedList<Change>.new()
  changes.end_with(0, Change { time: 0, speeds })
  SpeedChanges { changes }
}

// Adds a change, in place of any at that time or later.
pub fn SpeedChanges.set(edit self, time: Size, speeds: Speeds) {
  claim @given_at(time) == speeds
  claim every other: Int {
    if other < time { @given_at(other) == (old self).given_at(other) }
  }

  claim every other: Int {
    if other > time { @given_at(other) is none }
  }

  @changes.end_with(@count_before(time), Change { time, speeds })
}

// The speeds that were given at just this time.
pub fn SpeedChanges.at(self, time: Size) -> Speeds? {
  claim result == @given_at(time)

  change = try @changes.get(@count_before(time))
  if change.time == time { change.speeds } else { none }
}

pub fn SpeedChanges.time_after(self, time: Size) -> Size? {
  claim if result is some(next) { next > time }
  claim every later: Int {
    if time < later and (result is none or later < (result else 0)) { @given_at(later) is none }
  }

  @changes.get(@count_before(time + 1))?.time
}

pub fn SpeedChanges.count_before(self, time: Int) -> Size {
  claim result <= @changes.size()
  claim every index: Size {
    if @changes.get(index) is some(change) { (change.time < time) == (index < result) }
  }

  var low = 0, high = @changes.size()
  while low < high {
    middle = (low + high) / 2
    change = @changes.get(middle) else panic("that's below the size")
    if change.time < time { low = middle + 1 } else { high = middle }
  }

  low
}

pub spec fn SpeedChanges.given_at(self, time: Int) -> Speeds? {
  opaque

  claim if time == 0 { result is not none }

  @given_among(time, @changes.size())
}

spec fn SpeedChanges.given_among(self, time: Int, count: Size) -> Speeds? {
  decreases count
  claim if result is some(speeds) {
    any index: Size {
      index < count
        and @changes.get(index) is some(change)
        and change.time == time
        and change.speeds == speeds
    }
  } else {
    every index: Size { index >= count or @changes.get(index)?.time != time }
  }

  index = try Size.of(count - 1)
  if @changes.get(index) is some(change) and change.time == time { return change.speeds }
  @given_among(time, index)
}
