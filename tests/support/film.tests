// The plain way to go back, which a replay is compared with: keep every step and every machine of
// one that only goes forward.
import racereplay { CoreId, Machine, Program, Replay, Settings, Speeds, Step, record }
import ./traces { remaining_steps }

// Its changes of speeds are kept by how many steps came before them.
type Film {
  start: Replay,
  changes: Map<Int, Speeds> = Map(),
  steps: List<Step> = [],
  machines: List<Machine> = [],
  speeds: List<Speeds> = [],
}

fn Film.new(take start: Replay) -> Film {
  var film = Film { start }
  film.shoot()
  film
}

fn Film.shoot(edit self) {
  var replay = copy @start, speeds = replay.speeds()
  @steps.clear()
  @machines.clear()
  @speeds.clear()
  loop {
    @machines.push(replay.machine)
    if @changes.get(@steps.size) is some(given) {
      replay.set_speeds(given)
      speeds = given
    }

    @speeds.push(speeds)
    @steps.push(replay.step() else return)
  }
}

pub type Wanted = anything | nothing | store | interrupt | by_core(CoreId) | at_index(u8)

fn Wanted.matches(self, step: Step) -> Bool {
  match self {
    :anything => true
    :nothing => false
    :store => step.access?.stored is not none
    :interrupt => step.is_interrupted
    :by_core(core) => step.point.core == core
    :at_index(index) => step.point.index == index
  }
}

// A move's number picks one of the run's steps.
pub type Move =
  | step
  | finish
  | run_to(u16)
  | step_back
  | run_back_to(u16)
  | search_back(Wanted)
  | set_speeds(Speeds)

// Makes a move, checks its answer, and returns how many steps should have run after it.
fn Film.check_move(edit self, edit replay: Replay, time: Int, move: Move) -> Int {
  match move {
    :step => {
      expect replay.step() == @steps.get(time)
      min(time + 1, @steps.size)
    }
    :finish => {
      expect replay.finish() == @machines[@steps.size].outcome()
      @steps.size
    }
    :run_to(number) => {
      target = number % @steps.size
      if target >= time {
        replay.run_to(@steps[target].point)
      } else {
        expect replay.run_to(@steps[target].point) fails :already_passed
      }

      max(time, target)
    }
    :step_back => {
      expect replay.step_back() == @steps[..time].last()
      max(time - 1, 0)
    }
    :run_back_to(number) => {
      target = number % @steps.size
      if target < time {
        replay.run_back_to(@steps[target].point)
      } else {
        expect replay.run_back_to(@steps[target].point) fails :not_run_yet
      }

      min(time, target)
    }
    :search_back(wanted) => {
      expect replay.search_back(step => wanted.matches(step))
        == @steps[..time].last_where(step => wanted.matches(step))
      @steps[..time].find_last_where(step => wanted.matches(step)) else time
    }
    :set_speeds(speeds) => {
      replay.set_speeds(speeds)
      @changes.retain((at, _) => at < time)
      @changes[time] = speeds
      @shoot()
      time
    }
  }
}

// Makes some moves, and compares the replay with its film after each.
pub fn expect_same_run(code: Program, settings: Settings, speeds: Speeds, moves: [Move]) {
  recording = record(code, settings)
  var replay = Replay(code, recording.log, speeds), time = 0
  var film = Film(replay)
  for move in moves {
    time = film.check_move(edit replay, time, move)
    expect replay.machine == film.machines[time]
    expect replay.next_point() == film.steps.get(time)?.point
    expect replay.speeds() == film.speeds[time]
  }

  expect remaining_steps(edit replay) == film.steps[time..]
  expect replay.machine == recording.machine
}
