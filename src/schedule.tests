import tasks
import ./scenes { nth_day }

fn numbered_sets(count: Int) -> Set<Tag> { Set.of(List.filled_by(count, i => Tag("set-{i}"))) }

test "the search for clashes takes little memory, however many there are" {
  (rivals, shared) =
    each((3_000, 30), (300, 300), (30, 3_000), (1, 1), (1, 1_001), (27, 37), (25, 40), (77, 13))

  // Each rival has one set that isn't wanted, and the last is a day too late to clash.
  var shots: Shots = store.Table(), bookings: Bookings = store.Table()
  is_booked = each(false, true)
  items = numbered_sets(shared + 1)
  for i in 0..=rivals {
    dates = Dates { first: nth_day(i), last: nth_day(i) }
    rival = Tag("rival-{i}")
    shots.insert(rival, Shot { own: Run { dates, items } })
    if is_booked { bookings.insert((rival, 1), Run { dates, items }) }
  }

  dates = Dates { first: nth_day(0), last: nth_day(rivals - 1) }
  wanted = Run { dates, items: numbered_sets(shared) }
  little = tasks.Limits { memory: 1 << 20 }
  expect tasks.isolated(limits: little, () => clashes(shots, bookings, "wanted", wanted).size)
    == min(rivals * shared, 1_000)
  expect tasks.isolated(limits: little, () => count_clashes(shots, bookings, "wanted", wanted))
    == rivals * shared

  // A shot that's being changed doesn't clash with what it was.
  expect count_clashes(shots, bookings, "rival-0", wanted) == (rivals - 1) * shared
}

type Day = Int where 0 <= it <= 3
type SetNumber = Int where 0 <= it <= 4
data ModelRun { days: (Day, Day), sets: Set<SetNumber> }
data Rival { own: ModelRun, booked: List<ModelRun> }

fn ModelRun.ends(self) -> (Int, Int) { (min(@days.0, @days.1), max(@days.0, @days.1)) }

fn ModelRun.has(self, set: Int, day: Int) -> Bool {
  @sets.any(it => it == set) and @ends().0 <= day <= @ends().1
}

fn ModelRun.run(self) -> Run {
  dates = Dates { first: nth_day(@ends().0), last: nth_day(@ends().1) }
  Run { dates, items: Set.of(@sets.map(set => Tag("set-{set}"))) }
}

test "the clashes and their count are those of a calendar that's checked day by day" (
  wanted: ModelRun,
  rivals: List<Rival>,
) {
  var shots: Shots = store.Table(), bookings: Bookings = store.Table(), expected = List<Clash>()
  for i, rival in rivals {
    name = Tag("rival-{i}")
    shots.insert(name, Shot { own: rival.own.run() })
    for at, booked in rival.booked { bookings.insert((name, at + 1), booked.run()) }

    runs = rival.booked + [rival.own]
    for set in 0..=4 {
      in_the_way =
        runs.filter(run => [0, 1, 2, 3].any(day => run.has(set, day) and wanted.has(set, day)))
      if in_the_way.min_by(run => run.ends()) is some(earliest) {
        expected.push(Clash { item: Tag("set-{set}"), shot: name, dates: earliest.run().dates })
      }
    }
  }

  expect count_clashes(shots, bookings, "wanted", wanted.run()) == expected.size
  found = clashes(shots, bookings, "wanted", wanted.run())
  expect found.size == min(expected.size, 1_000)
  expect found.all(clash => expected.has(clash) and found.count(it => it == clash) == 1)
}
