// These values come from an independent implementation of SipHash-2-4.
test "a priority depends on the ID and the seed, and never changes" {
  expect priority_of("sensor-1", 0) == 0x93bf8e0663825ff3
  expect priority_of("sensor-2", 0) == 0xdacdb416695cf82d
  expect priority_of("sensor-1", 42) == 0x7e628d5b21c439f8
}

fn record(priority: Priority, id: Str, payload: Str) -> Record {
  Record { priority, id: copy id.bytes, payload: copy payload.bytes }
}

test "IDs break ties, and a whole payload beats one that was cut short" {
  arrivals: List<Record> = [
    record(9, "a", "0.2"),
    record(5, "c", ""),
    record(9, "a", "0.25"),
    record(5, "b", "x"),
    record(5, "c", ""),
  ]

  expect in_run_order(arrivals) == [record(5, "b", "x"), record(5, "c", ""), record(9, "a", "0.25")]
}

// With so few values, generated records often tie or repeat.
type Few = u8 where it < 3

test "the arrival order makes no difference" (fields: List<(Few, Few, Few)>) {
  arrivals = fields.map(((priority, id, payload)) => record(priority, "{id}", "{payload}"))
  expect in_run_order(arrivals) == in_run_order(arrivals.reversed())
}
