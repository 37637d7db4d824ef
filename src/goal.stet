// Where a move back is going, and whether that's a short move.

part of replay

// NOTES.md promises that a series of moves is quick if each covers up to about this many steps.
const short_move = 100_000

// To leave room for that "about", a goal is near at twice as far, rounded up to a power of two.
const near_distance = 1 << (2 * short_move).bit_width()

// When this many steps had run, or just before an instruction.
type Goal = time(Int) | point(Point)

fn Goal.is_passed_by(self, cores: [Core; core_count]) -> Bool {
  match self {
    :time(time) => step_count(cores) > time
    :point(point) => cores[point.core].executed > point.index
  }
}

// Whether a move from these cores is short. It's then worth a trail, since it's likely one of a
// series.
fn Goal.is_near(self, cores: [Core; core_count]) -> Bool { @least_distance(cores) <= near_distance }

// The fewest steps that can have run since a goal. A point doesn't say how far the other cores had
// got, and they may not have run since. Counting any steps for them could make a short move slow.
fn Goal.least_distance(self, cores: [Core; core_count]) -> Int {
  match self {
    :time(time) => step_count(cores) - time
    :point(point) => cores[point.core].executed - point.index
  }
}
