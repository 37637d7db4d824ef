test "a filter has what was added, until it's cleared" (addresses: List<u32>, banks: BankCount) {
  probes = addresses.map(address => Probe(address, banks))
  var filter = Filter()
  for probe in probes { filter.add(probe) }
  expect probes.all(probe => filter.may_have(probe) and probe.bank < banks)
  expect filter.used_banks.size <= banks

  filter.clear()
  expect not probes.any(probe => filter.may_have(probe))
  expect filter.used_banks.is_empty()
}

test "1,024 bits hold 50 addresses with under 1% false alarms, whatever their stride" {
  stride = each(1, 64, 4096)
  var filter = Filter()
  for i in 0..50 { filter.add(Probe(u32(i * stride), 16)) }

  var false_alarms = 0
  for i in 50..10_050 {
    false_alarms += Int(filter.may_have(Probe(u32(i * stride), 16)))
  }

  expect false_alarms < 100
}
