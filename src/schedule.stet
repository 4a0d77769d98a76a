// Which shot has which items on which days.
import json { Json }
import time { Date }
import server/store
import ./tags { Tag }

// Both days are included.
pub data Dates { first: Date, last: Date } where first <= last, "can't end before they begin"
pub Dates is Json
pub Dates is Ordered  // by first day, and then by last

pub fn Dates.has(self, day: Date) -> Bool { @first <= day <= @last }

fn Dates.overlaps(self, other: Dates) -> Bool { @first <= other.last and other.first <= @last }

// Some items, each for all of these dates.
pub data Run { dates: Dates, items: Set<Tag> }

pub spec fn Run.has(self, item: Tag, day: Date) -> Bool {
  @items.has(item) and @dates.first <= day <= @dates.last
}

// A shot's own dates and items are one run, and each of its bookings is another.
pub data Shot {
  own: Run,
  is_canceled: Bool = false,
  bookings_made: BookingCount = 0,  // including those that have been removed
} where not is_canceled or own.items.is_empty()

pub Shot is store.Row {
  version = 2
  fn upgrade(take saved: ShotV1) -> Shot {
    claim identical(result.own.items, (old saved).items) and result.own.dates == (old saved).dates
    claim result.is_canceled == (old saved).is_canceled
      and result.bookings_made == (old saved).bookings_made

    ShotV1 { dates, items, is_canceled, bookings_made } = take saved
    Shot { own: Run { dates, items }, is_canceled, bookings_made }
  }
}

// This is how shots used to be saved. It's only read, so that older data still opens.
data ShotV1 {
  dates: Dates,
  items: Set<Tag>,
  is_canceled: Bool = false,
  bookings_made: BookingCount = 0,
} where not is_canceled or items.is_empty()

pub ShotV1 is store.Row

pub type Shots = store.Table<Tag, Shot>

pub type BookingCount = Int where 0 <= it
pub type BookingNumber = BookingCount where 1 <= it

pub type BookingKey = (Tag, BookingNumber)
pub type Bookings = store.Table<BookingKey, Run>

// The shot has the item on that day, however it came by it.
pub spec fn Shot.has(self, name: Tag, bookings: Bookings, item: Tag, day: Date) -> Bool {
  @own.has(item, day) or any number: BookingNumber {
    bookings.row((name, number)) is some(booking) and booking.has(item, day)
  }
}

// A canceled shot still shows its dates, but it has no days.
pub spec fn Shot.has_day(self, name: Tag, bookings: Bookings, day: Date) -> Bool {
  not @is_canceled
    and (@own.dates.first <= day <= @own.dates.last or any number: BookingNumber {
      bookings.row((name, number)) is some(booking)
        and booking.dates.first <= day <= booking.dates.last
    })
}

pub spec fn has_item(shots: Shots, bookings: Bookings, name: Tag, item: Tag, day: Date) -> Bool {
  shots.row(name) is some(shot) and shot.has(name, bookings, item, day)
}

// A booking that had no shot would pass, unchecked, to a new shot of that name.
pub spec fn has_no_stray_booking(shots: Shots, bookings: Bookings) -> Bool {
  every name: Tag, number: BookingNumber {
    if bookings.row((name, number)) is not none { shots.row(name) is not none }
  }
}

// The harm that reserving has to prevent. It's stated day by day, and doesn't rely on `overlaps`.
pub spec fn has_no_double_booking(shots: Shots, bookings: Bookings) -> Bool {
  every one: Tag, other: Tag, item: Tag, day: Date {
    if has_item(shots, bookings, one, item, day) and has_item(shots, bookings, other, item, day) {
      one == other
    }
  }
}

// No other shot has any of the wanted items on any of the wanted days.
pub spec fn has_no_clash(shots: Shots, bookings: Bookings, name: Tag, wanted: Run) -> Bool {
  every rival: Tag, item: Tag, day: Date {
    if rival != name and wanted.has(item, day) { not has_item(shots, bookings, rival, item, day) }
  }
}

// Returns the wanted items that this shot has on any of the wanted days, each with the dates of the
// earliest run that has it then.
fn items_in_the_way(name: Tag, shot: Shot, bookings: Bookings, wanted: Run) -> Map<Tag, Dates> {
  claim every item: Tag {
    result.has(item) == has_when_wanted(name, shot, bookings, wanted, item)
  }

  claim every item: Tag {
    if result.get(item) is some(dates) {
      is_earliest_run(name, shot, bookings, wanted, item, dates)
    }
  }

  var in_the_way = Map<Tag, Dates>()
  note_run(edit in_the_way, shot.own, wanted)
  for row in bookings.all().under(name) {
    invariant every item: Tag {
      if in_the_way.get(item) is some(dates) {
        is_in_the_way(name, shot, bookings, wanted, item, dates)
      }
    }

    invariant every item: Tag { is_noted(in_the_way, shot.own, wanted, item) }
    invariant every number: BookingNumber, item: Tag {
      if bookings.row((name, number)) is some(done)
          and _rest.rows_left().get((name, number)) is none {
        is_noted(in_the_way, done, wanted, item)
      }
    }

    prove row.key().0 == name and bookings.row((name, row.key().1)) is not none
    row.read(booking => {
      prove bookings.row((name, row.key().1)) is some(b) and identical(b, booking)
      prove every item: Tag {
        if booking.dates.overlaps(wanted.dates)
            and booking.items.has(item)
            and wanted.items.has(item) {
          is_in_the_way(name, shot, bookings, wanted, item, booking.dates)
        }
      }

      note_run(edit in_the_way, booking, wanted)
    })
  }

  in_the_way
}

// Adds the wanted items that this run is in the way of, unless an earlier run already is.
fn note_run(edit in_the_way: Map<Tag, Dates>, run: Run, wanted: Run) {
  claim every item: Tag {
    spec was = (old in_the_way).get(item)
    in_the_way.get(item)
      == if is_noted(old in_the_way, run, wanted, item) { was } else { some(run.dates) }
  }

  if not run.dates.overlaps(wanted.dates) { return }
  shared = run.items.intersection(wanted.items)
  for item in shared {
    invariant every tag: Tag {
      spec is_done = shared.has(tag) and not _rest.has(tag)
      spec was = (old in_the_way).get(tag)
      in_the_way.get(tag)
        == if not is_done or is_noted(old in_the_way, run, wanted, tag) {
          was
        } else {
          some(run.dates)
        }
    }

    edit earliest = in_the_way.get_or_insert(item, run.dates)
    if run.dates < earliest { earliest = run.dates }
  }
}

// If this run keeps the item from being reserved, `in_the_way` has it with these dates or earlier
// ones.
spec fn is_noted(in_the_way: Map<Tag, Dates>, run: Run, wanted: Run, item: Tag) -> Bool {
  if run.dates.overlaps(wanted.dates) and run.items.has(item) and wanted.items.has(item) {
    in_the_way.get(item) is some(earliest) and is_no_later(earliest, run.dates)
  }
}

// Returns the wanted items that no shot has on any of the wanted days.
pub fn untaken(shots: Shots, bookings: Bookings, wanted: Run) -> Set<Tag> {
  claim every item: Tag {
    result.has(item)
      == (wanted.items.has(item) and not any name: Tag, day: Date {
        wanted.dates.first <= day <= wanted.dates.last
          and has_item(shots, bookings, name, item, day)
      })
  }

  var left = copy wanted.items
  for row in shots.all() {
    invariant every item: Tag {
      left.has(item)
        == (wanted.items.has(item) and not any name: Tag, day: Date {
          _rest.rows_left().get(name) is none
            and wanted.dates.first <= day <= wanted.dates.last
            and has_item(shots, bookings, name, item, day)
        })
    }

    row.read(shot => remove_taken(edit left, row.key(), shot, bookings, wanted.dates))
  }

  left
}

// Removes the items that this shot has on any of these days.
pub fn remove_taken(edit left: Set<Tag>, name: Tag, shot: Shot, bookings: Bookings, dates: Dates) {
  claim every item: Tag {
    left.has(item)
      == ((old left).has(item) and not any day: Date {
        dates.first <= day <= dates.last and shot.has(name, bookings, item, day)
      })
  }

  if shot.own.dates.overlaps(dates) { remove_shared(edit left, shot.own.items) }
  spec without_own = left
  for row in bookings.all().under(name) {
    invariant every item: Tag {
      left.has(item)
        == (without_own.has(item) and not any number: BookingNumber {
          _rest.rows_left().get((name, number)) is none
            and bookings.row((name, number)) is some(done)
            and done.dates.overlaps(dates)
            and done.items.has(item)
        })
    }

    prove row.key().0 == name and bookings.row((name, row.key().1)) is not none
    row.read(booking => if booking.dates.overlaps(dates) {
      remove_shared(edit left, booking.items)
    })
  }
}

// Unlike `remove_all`, this visits only the smaller set.
fn remove_shared(edit left: Set<Tag>, items: Set<Tag>) {
  claim every item: Tag {
    left.has(item) == ((old left).has(item) and not items.has(item))
  }

  for item in left.intersection(items) { left.swap_remove(item) }
}

// An item that's wanted, and the shot that already has it.
pub data Clash is Json { item: Tag, shot: Tag, dates: Dates }

// Thousands of faces over a year of shots can make millions of clashes.
const max_clashes_listed = 1_000

// Returns what stands in the way of giving `wanted` to the shot `name`, up to `max_clashes_listed`.
pub fn clashes(shots: Shots, bookings: Bookings, name: Tag, wanted: Run) -> List<Clash> {
  claim result.size <= max_clashes_listed

  // Unless the list is full, every item that another shot has on one of these days is reported.
  claim every rival: Tag, item: Tag, day: Date {
    if result.size < max_clashes_listed and rival != name {
      if has_item(shots, bookings, rival, item, day) and wanted.has(item, day) {
        any clash in result { clash.item == item and clash.shot == rival }
      }
    }
  }

  // Nothing else is, so an item that's free can always be reserved.
  claim every clash in result {
    clash.shot != name
      and shots.row(clash.shot) is some(other)
      and is_earliest_run(clash.shot, other, bookings, wanted, clash.item, clash.dates)
  }

  claim result.is_empty() == has_no_clash(shots, bookings, name, wanted)

  var found = List<Clash>()
  for row in shots.all() {
    invariant every done: Tag, item: Tag {
      if done != name and shots.row(done) is some(other) and _rest.rows_left().get(done) is none {
        if has_when_wanted(done, other, bookings, wanted, item) {
          any clash in found { clash.item == item and clash.shot == done }
        }
      }
    }

    rival = row.key()
    if rival == name { continue }
    in_the_way = row.read(other => items_in_the_way(rival, other, bookings, wanted))
    more = in_the_way.map((item, dates) => Clash { item, shot: rival, dates })
    room = max_clashes_listed - found.size
    if more.size >= room { return found + more[..room] }
    found += more
  }

  found
}

// Counts the clashes without making them, including those that there's no room to list.
pub fn count_clashes(shots: Shots, bookings: Bookings, name: Tag, wanted: Run) -> Int {
  claim result == clashing_pairs(shots.contents(), bookings, name, wanted)

  var count = 0
  spec var left = shots.contents()
  for row in shots.all() {
    invariant every rival: Tag { identical(left.get(rival), _rest.rows_left().get(rival)) }
    invariant count + clashing_pairs(left, bookings, name, wanted)
      == clashing_pairs(shots.contents(), bookings, name, wanted)

    proof pairs_without(left, row.key(), bookings, name, wanted)
    spec left = left.without(row.key())
    if row.key() == name { continue }
    count += row.read(other => count_in_the_way(row.key(), other, bookings, wanted))
  }

  count
}

// With only one run, no item can be counted twice, so there's no need to collect them.
fn count_in_the_way(name: Tag, shot: Shot, bookings: Bookings, wanted: Run) -> Int {
  claim result == clashing_items(name, shot, bookings, wanted)

  if bookings.count_under(name) == 0 {
    // If the two runs share any day, they share the later of their first days.
    prove every number: BookingNumber { bookings.row((name, number)) is none }
    prove every item: Tag {
      has_when_wanted(name, shot, bookings, wanted, item)
        == (wanted.has(item, max(shot.own.dates.first, wanted.dates.first))
          and shot.has(name, bookings, item, max(shot.own.dates.first, wanted.dates.first)))
    }

    return if shot.own.dates.overlaps(wanted.dates) {
      count_shared(shot.own.items, wanted.items)
    } else {
      0
    }
  }

  // Each of these has all of the other's items, so they're the same size.
  in_the_way = items_in_the_way(name, shot, bookings, wanted)
  spec counted =
    wanted.items.keys().filter(item => has_when_wanted(name, shot, bookings, wanted, item))
  proof pigeonhole(in_the_way.keys(), item => item, counted)
  proof pigeonhole(counted, item => item, in_the_way.keys())
  in_the_way.size
}

// Visits only the smaller set.
fn count_shared(a: Set<Tag>, b: Set<Tag>) -> Int {
  claim result == b.keys().count(item => a.has(item))

  // Neither count is more than the other, so they're equal.
  proof shares_no_more(a, b)
  proof shares_no_more(b, a)
  if a.size <= b.size { a.count(item => b.has(item)) } else { b.count(item => a.has(item)) }
}

proof fn shares_no_more(a: Set<Tag>, b: Set<Tag>) {
  claim a.keys().count(item => b.has(item)) <= b.keys().count(item => a.has(item))

  pigeonhole(
    a.keys().filter(item => b.has(item)),
    item => item,
    b.keys().filter(item => a.has(item)),
  )
}

// ## What a clash is

spec fn has_when_wanted(name: Tag, shot: Shot, bookings: Bookings, wanted: Run, item: Tag) -> Bool {
  any day: Date {
    wanted.has(item, day) and shot.has(name, bookings, item, day)
  }
}

// The shot has a run on these dates that has the item, which is wanted on one of them. If two
// runs share any day, they share the later of their first days.
spec fn is_in_the_way(
  name: Tag,
  shot: Shot,
  bookings: Bookings,
  wanted: Run,
  item: Tag,
  dates: Dates,
) -> Bool {
  day = max(dates.first, wanted.dates.first)
  wanted.has(item, day)
    and ((shot.own.dates == dates and shot.own.has(item, day)) or any number: BookingNumber {
      bookings.row((name, number)) is some(booking)
        and booking.dates == dates
        and booking.has(item, day)
    })
}

spec fn is_earliest_run(
  name: Tag,
  shot: Shot,
  bookings: Bookings,
  wanted: Run,
  item: Tag,
  dates: Dates,
) -> Bool {
  is_in_the_way(name, shot, bookings, wanted, item, dates) and every other: Dates {
    if is_in_the_way(name, shot, bookings, wanted, item, other) { is_no_later(dates, other) }
  }
}

spec fn is_no_later(one: Dates, other: Dates) -> Bool {
  one.first < other.first or (one.first == other.first and one.last <= other.last)
}

// The number of pairs of a wanted item, and another shot that has it on a wanted day.
spec fn clashing_pairs(
  shots: SpecMap<Tag, Shot>,
  bookings: Bookings,
  name: Tag,
  wanted: Run,
) -> Int {
  shots.entry_list().sum(entry => {
    if entry.key == name { 0 } else { clashing_items(entry.key, entry.value, bookings, wanted) }
  })
}

spec fn clashing_items(name: Tag, shot: Shot, bookings: Bookings, wanted: Run) -> Int {
  wanted.items.keys().count(item => has_when_wanted(name, shot, bookings, wanted, item))
}

proof fn pairs_without(
  shots: SpecMap<Tag, Shot>,
  rival: Tag,
  bookings: Bookings,
  name: Tag,
  wanted: Run,
) {
  claim if shots.get(rival) is some(other) {
    clashing_pairs(shots.without(rival), bookings, name, wanted)
      == clashing_pairs(shots, bookings, name, wanted)
        - if rival == name { 0 } else { clashing_items(rival, other, bookings, wanted) }
  }
}
