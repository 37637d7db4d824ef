fn turns(speeds: Speeds, is_ready: [Bool; core_count], count: Size) -> List<Turn> {
  var scheduler = Scheduler(speeds)
  List.filled_by(count, _ => scheduler.next_turn(is_ready) else panic("a core is ready"))
}

test "ready cores get turns in proportion to their rates" {
  given = turns(Speeds { rates: [1, 50, 3, 6] }, [true, false, true, true], 10_000)
  percents = List.filled_by(4, core => (given.count(turn => turn.core == core) + 50) / 100)
  expect percents == [10, 0, 30, 60]
  expect given.all(turn => turn.core != 1)
}

test "bursts have every length up to the longest" {
  given = turns(Speeds { longest_burst: 3 }, [true; 4], 100)
  expect Set.of(given.map(turn => Int(turn.length))) == Set.of([1, 2, 3])
}

test "the seed decides the turns" {
  first = turns(Speeds { seed: 1 }, [true; 4], 20)
  expect first == turns(Speeds { seed: 1 }, [true; 4], 20)
  expect first != turns(Speeds { seed: 2 }, [true; 4], 20)
}

test "there's no turn if no core is ready" {
  var scheduler = Scheduler(Speeds {})
  expect scheduler.next_turn([false; 4]) is none
}
