// Measures a script's own memory, on a machine that has /proc.

import io

pub fn resident_bytes() -> Int? { status_bytes("VmRSS:") }

pub fn resident() -> Int { resident_bytes() else panic("it could be read before") }

pub fn peak() -> Int { status_bytes("VmHWM:") else panic("it could be read before") }

// Marks the script as skipped, and returns its exit code.
pub fn skip_unmeasured() -> u8 {
  io.save("{Env.get("SKIP_FILE") else panic("stet names it")}", "there's no /proc to measure by")
  0
}

fn status_bytes(label: Str) -> Int? {
  status = io.read("/proc/self/status") catch io.Error { reason: :missing, .. } { return none }
  line = try status.utf8_lossy().lines().first_where(line => line.starts_with(label))
  1024 * try (try line.words().get(1)).to_int()
}
