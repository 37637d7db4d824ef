test "the gaps between interrupts vary, and average the period" {
  var timer = Timer(10, 0), gaps: List<Int> = [0]
  while gaps.size <= 2000 {
    if timer.tick() { gaps.push(0) } else { gaps[gaps.size - 1] += 1 }
  }

  expect gaps.min() == 0 and gaps.max() == 20
  expect (gaps.sum() + 1000) / 2000 == 10
}
