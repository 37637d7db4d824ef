// Gives the cores randomly varying speeds, by picking one at random for each short burst.

import random
import ./machine { CoreId, core_count }

pub type Rate = u16 where it >= 1
pub type BurstLength = u16 where it >= 1

pub data Speeds {
  seed: Int = 0,

  // Each core's average speed, compared with the others'.
  rates: [Rate; core_count] = [1; core_count],

  // The most instructions that a core runs before the next one is picked.
  longest_burst: BurstLength = 8,
}

pub data Turn { core: CoreId, length: Size }

pub type Scheduler { pub readonly speeds: Speeds, rng: random.Rng }

pub fn Scheduler.new(speeds: Speeds) -> Scheduler {
  Scheduler { speeds, rng: random.new(speeds.seed) }
}

pub inline fn Scheduler.next_turn(edit self, is_ready: [Bool; core_count]) -> Turn? {
  claim (result is none) == every core in 0..core_count { not is_ready[core] }
  claim if result is some(turn) { is_ready[turn.core] and turn.length >= 1 }

  // Each ready core holds as many tickets as its rate. The winner is counted and not searched for,
  // since no branch on it could be predicted.
  var tickets_through = [0; core_count], tickets = 0
  for core in 0..core_count {
    tickets += if is_ready[core] { Int(@speeds.rates[core]) } else { 0 }
    tickets_through[core] = tickets
  }

  if tickets == 0 { return none }
  winner = @rng.below(tickets)
  Turn {
    core: tickets_through.count(through => through <= winner),
    length: 1 + @rng.below(@speeds.longest_burst),
  }
}
