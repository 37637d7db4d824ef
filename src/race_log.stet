// All that's kept of a run. It has no addresses, no loaded values and no speeds.

import ./machine { CoreId, core_count }
import ./track { Stretch, Track }

pub type RaceLog {
  internal readonly tracks: [Track; core_count],

  // A replay doesn't follow these. It checks that it has the right program, and made the same run.
  internal readonly program_fingerprint: u64,
  internal readonly final_digest: u64,
}

internal fn RaceLog.new(
  take tracks: [Track; core_count],
  program_fingerprint: u64,
  final_digest: u64,
) -> RaceLog {
  RaceLog { tracks, program_fingerprint, final_digest }
}

pub fn RaceLog.instruction_count(self, core: CoreId) -> Size { @tracks[core].instruction_count }

pub fn RaceLog.stretches(self, core: CoreId) -> List<Stretch> { @tracks[core].stretches() }

// Returns how many instructions the core had run at each of its interrupts.
pub fn RaceLog.interrupts(self, core: CoreId) -> List<Size> { @tracks[core].interrupts() }
