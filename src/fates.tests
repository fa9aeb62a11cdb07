fn served(wait_ms: Int, seconds: Int = 0) -> Fate { :served(Pickup { wait_ms, seconds }) }

test "the waits cover the served, and the comparison those whom both histories serve" {
  here: List<Fate> = [
    served(10, 1),
    served(50, 2),
    served(7, 4),
    served(4, 8),
    :canceled,
    :unserved,
  ]
  there: List<Fate> = [served(15), served(20), served(7), :canceled, served(1), served(1)]
  expect json.encode(report(3000, here, there))
    == `{"window_ms":3000,"served":4,"canceled":1,"unserved":1,`
      + `"wait_ms":{"mean":17,"p90":50,"max":50},"pickup_seconds":15,`
      + `"both":{"riders":3,"ms_saved":-25,"better":1,"worse":1}}`
}

test "with nobody served, the waits are null" {
  expect json.encode(report(0, [:unserved], [served(1)]))
    == `{"window_ms":0,"served":0,"canceled":0,"unserved":1,"wait_ms":null,"pickup_seconds":0,`
      + `"both":{"riders":0,"ms_saved":0,"better":0,"worse":0}}`
}

test "of waits from 1 up, the p90 is nine tenths of their number, rounded up" {
  (count, p90) = each((1, 1), (9, 9), (10, 9), (11, 10), (20, 18), (21, 19))
  expect sum_up(List.filled_by(count, n => count - n))?.p90 == p90
}

test "the p90 is the shortest wait that at least 90% don't exceed" (waits: List<u8>) {
  enough = waits.filter(limit => 100 * waits.count(wait => wait <= limit) >= 90 * waits.size)
  expect sum_up(waits.map(wait => Int(wait)))?.p90 == enough.map(wait => Int(wait)).min()
}
