// All that's kept of a run. It has no addresses, no loaded values and no speeds. As bytes, with
// each number's lowest byte first, it's:
//
//   5 bytes  "RACE", and the format's version, which is 1
//   8 bytes  the program's fingerprint
//   8 bytes  the machine's final digest
//   varies   each core's packed stretches and then its packed interrupts (see track.stet), each
//            after its size as a LEB128 number
//   4 bytes  the CRC-32 of all that

import crc
import cursor { Cursor }
import ./machine { CoreId, core_count, per_core }
import ./track { Stretch, Track }

const signature: [u8] = ['R', 'A', 'C', 'E', 1]
const checksum_size = 4

pub type BadLog = unknown_format | damaged

pub BadLog is Shown {
  fn text(self) -> Text {
    match self {
      :unknown_format => "this isn't a log that this version can read"
      :damaged => "the log is damaged or incomplete"
    }
  }
}

pub type RaceLog {
  internal readonly tracks: [Track; core_count],

  // A replay doesn't follow these. It checks that it has the right program, and made the same run.
  internal readonly program_fingerprint: u64,
  internal readonly final_digest: u64,
}

pub RaceLog is Equal

internal fn RaceLog.new(
  take tracks: [Track; core_count],
  program_fingerprint: u64,
  final_digest: u64,
) -> RaceLog {
  RaceLog { tracks, program_fingerprint, final_digest }
}

pub fn RaceLog.instruction_count(self, core: CoreId) -> Size { @tracks[core].instruction_count }

pub fn RaceLog.stretches(self, core: CoreId) -> List<Stretch> { @tracks[core].stretches() }

// Returns how many instructions the core had run at each of its interrupts.
pub fn RaceLog.interrupts(self, core: CoreId) -> List<Size> { @tracks[core].interrupts() }

pub fn RaceLog.to_bytes(self) -> List<u8> {
  var bytes = copy signature
  bytes.put_le64(@program_fingerprint)
  bytes.put_le64(@final_digest)
  for logged in @tracks {
    cursor.put_length_prefixed(edit bytes, logged.packed_stretches)
    cursor.put_length_prefixed(edit bytes, logged.packed_interrupts)
  }

  bytes.put_le32(crc.crc32(0, bytes))
  bytes
}

pub fn RaceLog.from_bytes(bytes: [u8]) -> RaceLog fails BadLog {
  claim never panics
  claim terminates

  if not bytes.starts_with(signature) { fail BadLog.unknown_format }
  end = bytes.size - checksum_size
  fields = bytes.slice(signature.size, end) else fail BadLog.damaged
  if bytes.le32(end) != crc.crc32(0, bytes[..end]) { fail BadLog.damaged }
  read_fields(fields) catch cursor.Error(_) { fail BadLog.damaged }
}

fn read_fields(fields: [u8]) -> RaceLog {
  var input = cursor.new(fields)
  program_fingerprint = input.le64()
  final_digest = input.le64()
  tracks = per_core(_ => read_track(edit input))
  if not input.is_at_end() { fail BadLog.damaged }
  RaceLog { tracks, program_fingerprint, final_digest }
}

fn read_track(edit input: Cursor) -> Track {
  stretches = input.length_prefixed()
  interrupts = input.length_prefixed()
  Track.from_packed(stretches, interrupts) else fail BadLog.damaged
}
