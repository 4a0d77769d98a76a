// Which shot has which items on which days.
import json { Json }
import time { Date }
import server/store
import ./tags { Tag }

// Both days are included.
pub data Dates { first: Date, last: Date } where first <= last, "can't end before they begin"
pub Dates is Json

pub fn Dates.has(self, day: Date) -> Bool { @first <= day <= @last }

fn Dates.overlaps(self, other: Dates) -> Bool { @first <= other.last and other.first <= @last }

// Some items, each for all of these dates.
pub data Run { dates: Dates, items: Set<Tag> }

pub spec fn Run.holds(self, item: Tag, day: Date) -> Bool {
  @items.has(item) and @dates.first <= day <= @dates.last
}

// A shot has each of its items for all of its dates.
pub data Shot { dates: Dates, items: Set<Tag>, is_canceled: Bool = false }
  where not is_canceled or items.is_empty()

pub fn Shot.own_run(self) -> Run { Run { dates: @dates, items: @items } }

pub type Shots = store.Table<Tag, Shot>

pub spec fn Shot.holds(self, item: Tag, day: Date) -> Bool {
  @items.has(item) and @dates.first <= day <= @dates.last
}

// The harm that reserving has to prevent. It's stated day by day, and doesn't rely on `overlaps`.
pub spec fn has_no_double_booking(shots: Shots) -> Bool {
  every one: Tag, other: Tag, item: Tag, day: Date {
    if shots.row(one) is some(a) and shots.row(other) is some(b) {
      if a.holds(item, day) and b.holds(item, day) { one == other }
    }
  }
}

// No other shot has any of the wanted items on any of the wanted days.
pub spec fn is_free(shots: Shots, name: Tag, wanted: Run) -> Bool {
  every holder: Tag, item: Tag, day: Date {
    if holder != name and shots.row(holder) is some(other) {
      not (other.holds(item, day) and wanted.holds(item, day))
    }
  }
}

// An item that's wanted, and the shot that already has it.
pub data Clash is Json { item: Tag, shot: Tag, dates: Dates }

// Thousands of faces over a year of shots can make millions of clashes.
const max_clashes_listed = 1_000

// Returns what stands in the way of giving `wanted` to the shot `name`, up to `max_clashes_listed`.
pub fn clashes(shots: Shots, name: Tag, wanted: Run) -> List<Clash> {
  claim result.size <= max_clashes_listed

  // Unless the list is full, every item that another shot has on one of these days is reported.
  claim every holder: Tag, item: Tag, day: Date {
    if result.size < max_clashes_listed and holder != name and shots.row(holder) is some(other) {
      if other.holds(item, day) and wanted.holds(item, day) {
        result.has(Clash { item, shot: holder, dates: other.dates })
      }
    }
  }

  // Nothing else is, so an item that's free can always be reserved.
  claim every clash in result {
    spec day = max(clash.dates.first, wanted.dates.first)
    clash.shot != name
      and shots.row(clash.shot) is some(other)
      and other.dates == clash.dates
      and other.holds(clash.item, day)
      and wanted.holds(clash.item, day)
  }

  claim result.is_empty() == is_free(shots, name, wanted)

  var found = List<Clash>()
  for row in shots.all() {
    invariant every holder: Tag, item: Tag {
      if holder != name
          and shots.row(holder) is some(other)
          and _rest.rows_left().get(holder) is none {
        if other.dates.overlaps(wanted.dates) and other.items.has(item) and wanted.items.has(item) {
          found.has(Clash { item, shot: holder, dates: other.dates })
        }
      }
    }

    if row.key() == name { continue }
    more = row.read(other => clashes_with(row.key(), other, wanted))
    room = max_clashes_listed - found.size
    if more.size >= room { return found + more[..room] }
    found += more
  }

  found
}

fn clashes_with(holder: Tag, other: Shot, wanted: Run) -> List<Clash> {
  claim every item: Tag {
    if other.dates.overlaps(wanted.dates) and other.items.has(item) and wanted.items.has(item) {
      result.has(Clash { item, shot: holder, dates: other.dates })
    }
  }

  claim every clash in result {
    clash.shot == holder
      and clash.dates == other.dates
      and other.dates.overlaps(wanted.dates)
      and other.items.has(clash.item)
      and wanted.items.has(clash.item)
  }

  if not other.dates.overlaps(wanted.dates) { return [] }
  other.items.intersection(wanted.items)
    .map(item => Clash { item, shot: holder, dates: other.dates })
}

// Counts the clashes without making them, including those that there's no room to list.
pub fn count_clashes(shots: Shots, name: Tag, wanted: Run) -> Int {
  claim result == clashing_pairs(shots.contents(), name, wanted)

  var count = 0
  spec var left = shots.contents()
  for row in shots.all() {
    invariant every holder: Tag { identical(left.get(holder), _rest.rows_left().get(holder)) }
    invariant count + clashing_pairs(left, name, wanted)
      == clashing_pairs(shots.contents(), name, wanted)

    proof pairs_without(left, row.key(), name, wanted)
    spec left = left.without(row.key())
    if row.key() == name { continue }
    count += row.read(other => {
      if other.dates.overlaps(wanted.dates) { count_shared(other.items, wanted.items) } else { 0 }
    })
  }

  count
}

// The number of pairs of a wanted item, and another shot that has it on a wanted day.
spec fn clashing_pairs(shots: SpecMap<Tag, Shot>, name: Tag, wanted: Run) -> Int {
  shots.entry_list()
    .sum(entry => if entry.key == name { 0 } else { items_held(entry.value, wanted) })
}

// If two runs share any day, they share the later of their first days.
spec fn items_held(other: Shot, wanted: Run) -> Int {
  day = max(other.dates.first, wanted.dates.first)
  wanted.items.keys().count(item => other.holds(item, day) and wanted.holds(item, day))
}

proof fn pairs_without(shots: SpecMap<Tag, Shot>, holder: Tag, name: Tag, wanted: Run) {
  claim if shots.get(holder) is some(other) {
    clashing_pairs(shots.without(holder), name, wanted)
      == clashing_pairs(shots, name, wanted)
        - if holder == name { 0 } else { items_held(other, wanted) }
  }
}

// Visits only the smaller set.
fn count_shared(a: Set<Tag>, b: Set<Tag>) -> Int {
  claim result == b.keys().count(item => a.has(item))

  proof shares_no_more(a, b)
  proof shares_no_more(b, a)
  if a.size <= b.size { a.count(item => b.has(item)) } else { b.count(item => a.has(item)) }
}

proof fn shares_no_more(a: Set<Tag>, b: Set<Tag>) {
  claim a.keys().count(item => b.has(item)) <= b.keys().count(item => a.has(item))

  pigeonhole(
    a.keys().filter(item => b.has(item)),
    item => item,
    b.keys().filter(item => a.has(item)),
  )
}
