import system { FakeStdout }

test "the demo finds the lost deposit, and each replay shows it" {
  set_time_limit(120s)
  var stdout = FakeStdout.new()
  with Console = edit stdout { expect main() == 0 }
  printed = stdout.out.utf8_lossy()
  expect printed.starts_with("The audit passed 467 times, and then failed.\n")
  expect printed.contains("takes 83 bytes")

  ending = """
      core 2, instruction 4212: loads 1800
      core 3, instruction 4618: loads 1800
      core 3, instruction 4620: stores 2950
      core 2, instruction 4214: stores 2850
      core 2, instruction 4219: loads 2850
      core 2 is stopped at pc 22, with r6 = 2850
    """

  expect printed.count(ending) == 2
}
