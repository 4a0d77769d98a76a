import time { Date }
import ./schedule { Dates }

test "a refusal lists the first 1,000 clashes, and counts them all" {
  day = Date.of(2027, 3, 1) else panic("that's a date")
  clash = Clash { item: "barn", shot: "chase", dates: Dates { first: day, last: day } }
  refusal = clash_refusal(List.filled(1_001, clash))
  expect refusal.clash_count == 1_001 and refusal.clashes.size == 1_000
}
