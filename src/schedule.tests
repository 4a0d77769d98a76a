import tasks

fn nth_day(n: Int) -> Date {
  Date.of(2027, 1, 1)?.plus_days(n) else panic("that's a date")
}

fn numbered_sets(count: Int) -> Set<Tag> { Set.of(List.filled_by(count, i => Tag("set-{i}"))) }

test "the search for clashes takes little memory, however many there are" {
  (rivals, shared) =
    each((3_000, 30), (300, 300), (30, 3_000), (1, 1), (1, 1_001), (27, 37), (25, 40), (77, 13))

  // Each rival has one set that isn't wanted, and the last is a day too late to clash.
  var shots: Shots = store.Table()
  items = numbered_sets(shared + 1)
  for i in 0..=rivals {
    dates = Dates { first: nth_day(i), last: nth_day(i) }
    shots.insert(Tag("rival-{i}"), Shot { dates, items })
  }

  dates = Dates { first: nth_day(0), last: nth_day(rivals - 1) }
  wanted = Run { dates, items: numbered_sets(shared) }
  little = tasks.Limits { memory: 1 << 20 }
  expect tasks.isolated(limits: little, () => clashes(shots, "wanted", wanted).size)
    == min(rivals * shared, 1_000)
  expect tasks.isolated(limits: little, () => count_clashes(shots, "wanted", wanted))
    == rivals * shared

  // A shot that's being changed doesn't clash with what it was.
  expect count_clashes(shots, "rival-0", wanted) == (rivals - 1) * shared
}

type Day = Int where 0 <= it <= 3
type SetNumber = Int where 0 <= it <= 4
data Booking { days: (Day, Day), sets: Set<SetNumber> }

fn Booking.has(self, set: Int, day: Int) -> Bool {
  @sets.any(it => it == set) and min(@days.0, @days.1) <= day <= max(@days.0, @days.1)
}

fn Booking.shot(self) -> Shot {
  dates = Dates { first: nth_day(min(@days.0, @days.1)), last: nth_day(max(@days.0, @days.1)) }
  Shot { dates, items: Set.of(@sets.map(set => Tag("set-{set}"))) }
}

test "the count of clashes is that of a calendar that's checked day by day" (
  wanted: Booking,
  rivals: List<Booking>,
) {
  var shots: Shots = store.Table(), pairs = 0
  for i, rival in rivals {
    shots.insert(Tag("rival-{i}"), rival.shot())
    for set in 0..=4 {
      if [0, 1, 2, 3].any(day => rival.has(set, day) and wanted.has(set, day)) { pairs += 1 }
    }
  }

  expect count_clashes(shots, "wanted", wanted.shot().own_run()) == pairs
}
