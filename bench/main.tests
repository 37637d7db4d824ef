test "a log takes far less space than a trace" {
  (workload, ratio) =
    each((Workload.mostly_private, 500), (Workload.scattered, 300), (Workload.one_lock, 20))

  measured = measure(workload, 200_000)
  expect measured.log_bytes * ratio < measured.trace_bytes
}
