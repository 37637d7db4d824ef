import system { FakeStdout }

test "the demo finds the lost deposit, and each replay shows it" {
  set_time_limit(120s)
  var stdout = FakeStdout.new()
  with Console = edit stdout { expect main() == 0 }
  printed = stdout.out.utf8_lossy()
  expect printed.starts_with("The audit passed 467 times, and then failed.\n")
  expect printed.contains("takes 83 bytes")

  ending = """
      2:4222 traps at pc 22, with r6 = 2850
      2:4219 loaded 2850 from word 1
      2:4214 stored 2850, after 2:4212 loaded 1800
      But in between, 3:4620 stored 2950. That deposit was lost.
    """

  expect printed.count(ending) == 2
}
