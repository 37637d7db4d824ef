// All that's kept of a run. It has no addresses, no loaded values and no speeds. As bytes, with
// each number's lowest byte first, it's:
//
//   5 bytes  "RACE", and the format's version, which is 2
//   8 bytes  the program's fingerprint
//   8 bytes  the machine's final digest
//   varies   each core's packed stretches and then its packed interrupts (see track.stet), each
//            after its size as a LEB128 number
//   4 bytes  the CRC-32 of all that
//
// Version 1 is still read. It only differs in having the machine's partial digest.

import crc
import cursor { Cursor }
import leb128
import ./machine { CoreId, Machine, Point, Program, Step, core_count, per_core }
import ./run { Run, conflict }
import ./track { Stretch, Track, is_last }

const signature: [u8] = ['R', 'A', 'C', 'E']
const header_size = 5
const checksum_size = 4
const latest_version = 2

type Version = u8 where 1 <= it <= latest_version

pub type BadLog = unknown_format | damaged

pub BadLog is Shown {
  fn text(self) -> Text {
    match self {
      :unknown_format => "this isn't a log that this version can read"
      :damaged => "the log is damaged or incomplete"
    }
  }
}

pub type RaceLog {
  version: Version,
  internal readonly tracks: [Track; core_count],

  // A replay doesn't follow these. It checks that it has the right program, and made the same run.
  internal readonly program_fingerprint: u64,
  final_digest: u64,
}

pub RaceLog is Equal

internal fn RaceLog.new(
  take tracks: [Track; core_count],
  program_fingerprint: u64,
  final_digest: u64,
) -> RaceLog {
  RaceLog { version: latest_version, tracks, program_fingerprint, final_digest }
}

// Whether the recorded run left its machine in this state, as far as a hash can tell.
internal fn RaceLog.ends_with(self, machine: Machine) -> Bool {
  @final_digest == if @version == 1 { machine.partial_digest() } else { machine.digest() }
}

pub fn RaceLog.instruction_count(self, core: CoreId) -> Size { @tracks[core].instruction_count }

pub fn RaceLog.stretches(self, core: CoreId) -> List<Stretch> { @tracks[core].stretches() }

// Returns how many instructions the core had run at each of its interrupts.
pub fn RaceLog.interrupts(self, core: CoreId) -> List<Size> { @tracks[core].interrupts() }

pub fn RaceLog.to_bytes(self) -> List<u8> {
  claim is_saved_as(self, result)

  var bytes = copy signature
  bytes.push(@version)
  bytes.put_le64(@program_fingerprint)
  bytes.put_le64(@final_digest)
  spec header = bytes
  for core, logged in @tracks {
    invariant bytes == header + @tracks[..core].flat_map(track_bytes)

    cursor.put_length_prefixed(edit bytes, logged.packed_stretches)
    cursor.put_length_prefixed(edit bytes, logged.packed_interrupts)
  }

  bytes.put_le32(crc.crc32(0, bytes))
  bytes
}

pub fn RaceLog.from_bytes(bytes: [u8]) -> RaceLog fails BadLog {
  claim never panics
  claim terminates
  claim every log: RaceLog {
    if is_saved_as(log, bytes) { succeeds and result == log }
  }

  version = read_version(bytes) else fail BadLog.unknown_format
  end = bytes.size - checksum_size
  fields = bytes.slice(header_size, end) else fail BadLog.damaged
  if bytes.le32(end) != crc.crc32(0, bytes[..end]) { fail BadLog.damaged }
  read_fields(version, fields) catch cursor.Error(_) { fail BadLog.damaged }
}

fn read_version(bytes: [u8]) -> Version? {
  if not bytes.starts_with(signature) { return none }
  Version.of(try bytes.get(signature.size))
}

fn read_fields(version: Version, fields: [u8]) -> RaceLog {
  claim every log: RaceLog {
    if log.version == version and fields == field_bytes(log) { succeeds and result == log }
  }

  var input = cursor.new(fields)
  program_fingerprint = input.le64()
  final_digest = input.le64()
  tracks = read_tracks(edit input)
  if not input.is_at_end() { fail BadLog.damaged }
  RaceLog { version, tracks, program_fingerprint, final_digest }
}

fn read_tracks(edit input: Cursor) -> [Track; core_count] {
  claim every tracks: [Track; core_count] {
    if old input.rest == tracks.flat_map(track_bytes) {
      succeeds and result == tracks and input.is_at_end()
    }
  }

  per_core(core => {
    prove every tracks: [Track; core_count] {
      tracks[core..].flat_map(track_bytes)
        == track_bytes(tracks[core]) + tracks[core + 1..].flat_map(track_bytes)
    }

    prove every tracks: [Track; core_count] {
      if old input.rest == tracks.flat_map(track_bytes) {
        input.rest == tracks[core..].flat_map(track_bytes)
      }
    }

    read_track(edit input)
  })
}

fn read_track(edit input: Cursor) -> Track {
  claim every logged: Track {
    if (old input.rest).starts_with(track_bytes(logged)) {
      succeeds and result == logged and old input.rest == track_bytes(logged) + input.rest
    }
  }

  stretches = input.length_prefixed()
  interrupts = input.length_prefixed()
  Track.from_packed(stretches, interrupts) else fail BadLog.damaged
}

// The rest of this file is for proofs.

// For each of a core's instructions, the order of its stretch.
internal spec fn RaceLog.orders(self, core: CoreId) -> [Int] { @tracks[core].orders() }

internal spec fn RaceLog.interrupts_after(self, point: Point) -> Bool {
  @tracks[point.core].all_interrupts().has(point.index + 1)
}

// Whether a run is one of this program, and is the one that the log describes.
internal spec fn RaceLog.is_of(self, program: Program, run: Run) -> Bool {
  run.starts_with(program)
    and run.is_valid()
    and @program_fingerprint == program.fingerprint
    and @describes(run.steps, run.end())
}

// Whether the log has the run's instructions and interrupts, gives the earlier of each two
// conflicting steps the lower order, and gives a fault the highest.
internal spec fn RaceLog.describes(self, steps: [Step], end: Machine) -> Bool {
  @is_used_up(end)
    and every step in steps { step.is_interrupted == @interrupts_after(step.point) }
    and every earlier in 0..steps.size, later in 0..steps.size {
      if earlier < later and conflict(steps[earlier], steps[later]) {
        @order_of(steps[earlier].point) < @order_of(steps[later].point)
      }
    }
    and every id, core in end.cores { core.status is not :faulted(_) or is_last(@tracks, id) }
    and @ends_with(end)
}

internal spec fn RaceLog.order_of(self, point: Point) -> Int {
  @orders(point.core).get(point.index) else 0
}

// Whether the log has this instruction and its interrupt, and no core has one of a lower order
// coming next.
internal spec fn RaceLog.permits(self, machine: Machine, step: Step) -> Bool {
  step.is_interrupted == @interrupts_after(step.point) and @lets_run(machine, step.point)
}

internal spec fn RaceLog.lets_run(self, machine: Machine, point: Point) -> Bool {
  point.index < @orders(point.core).size and every id, core in machine.cores {
    if core.executed < @orders(id).size { @order_of(point) <= @orders(id)[core.executed] }
  }
}

internal spec fn RaceLog.is_used_up(self, machine: Machine) -> Bool {
  every id, core in machine.cores { core.executed == @orders(id).size }
}

// A saved log reads back as the same log.
pub proof fn reads_back(log: RaceLog) { claim RaceLog.from_bytes(log.to_bytes()) == log }

spec fn is_saved_as(log: RaceLog, bytes: [u8]) -> Bool {
  end = bytes.size - checksum_size
  end >= 0
    and bytes[..end] == signature + [log.version] + field_bytes(log)
    and bytes.le32(end) == crc.crc32(0, bytes[..end])
}

spec fn field_bytes(log: RaceLog) -> [u8] {
  log.program_fingerprint.le_bytes()[..]
    + log.final_digest.le_bytes()[..]
    + log.tracks.flat_map(track_bytes)
}

spec fn track_bytes(logged: Track) -> [u8] {
  opaque

  with_size(logged.packed_stretches) + with_size(logged.packed_interrupts)
}

spec fn with_size(bytes: [u8]) -> [u8] { leb128.encoding(bytes.size) + bytes }
