// Which shot has which items on which days.
import json { Json }
import time { Date }
import server/store
import ./tags { Tag }

// Both days are included.
pub data Dates { first: Date, last: Date } where first <= last, "can't end before they begin"
pub Dates is Json

pub fn Dates.has(self, day: Date) -> Bool { @first <= day <= @last }

fn Dates.overlaps(self, other: Dates) -> Bool { @first <= other.last and other.first <= @last }

// A shot has each of its items for all of its dates.
pub data Shot { dates: Dates, items: Set<Tag>, is_canceled: Bool = false }
  where not is_canceled or items.is_empty()

pub type Shots = store.Table<Tag, Shot>

pub spec fn Shot.holds(self, item: Tag, day: Date) -> Bool {
  @items.has(item) and @dates.first <= day <= @dates.last
}

// The harm that reserving has to prevent. It's stated day by day, and doesn't rely on `overlaps`.
pub spec fn has_no_double_booking(shots: Shots) -> Bool {
  every one: Tag, other: Tag, item: Tag, day: Date {
    if shots.row(one) is some(a) and shots.row(other) is some(b) {
      if a.holds(item, day) and b.holds(item, day) { one == other }
    }
  }
}

// No other shot has any of this one's items on any of its days.
pub spec fn is_free(shots: Shots, name: Tag, shot: Shot) -> Bool {
  every holder: Tag, item: Tag, day: Date {
    if holder != name and shots.row(holder) is some(other) {
      not (other.holds(item, day) and shot.holds(item, day))
    }
  }
}

// An item that's wanted, and the shot that already has it.
pub data Clash is Json { item: Tag, shot: Tag, dates: Dates }

// Thousands of faces over a year of shots can make millions of clashes.
const max_clashes_listed = 1_000

// Returns what stands in the way of saving `shot` under `name`, up to `max_clashes_listed`.
pub fn clashes(shots: Shots, name: Tag, shot: Shot) -> List<Clash> {
  claim result.size <= max_clashes_listed

  // Unless the list is full, every item that another shot has on one of these days is reported.
  claim every holder: Tag, item: Tag, day: Date {
    if result.size < max_clashes_listed and holder != name and shots.row(holder) is some(other) {
      if other.holds(item, day) and shot.holds(item, day) {
        result.has(Clash { item, shot: holder, dates: other.dates })
      }
    }
  }

  // Nothing else is, so an item that's free can always be reserved.
  claim every clash in result {
    spec day = max(clash.dates.first, shot.dates.first)
    clash.shot != name
      and shots.row(clash.shot) is some(other)
      and other.dates == clash.dates
      and other.holds(clash.item, day)
      and shot.holds(clash.item, day)
  }

  claim result.is_empty() == is_free(shots, name, shot)

  var found = List<Clash>()
  for row in shots.all() {
    invariant every holder: Tag, item: Tag {
      if holder != name
          and shots.row(holder) is some(other)
          and _rest.rows_left().get(holder) is none {
        if other.dates.overlaps(shot.dates) and other.items.has(item) and shot.items.has(item) {
          found.has(Clash { item, shot: holder, dates: other.dates })
        }
      }
    }

    if row.key() == name { continue }
    more = row.read(other => clashes_with(row.key(), other, shot))
    room = max_clashes_listed - found.size
    if more.size >= room { return found + more[..room] }
    found += more
  }

  found
}

fn clashes_with(holder: Tag, other: Shot, shot: Shot) -> List<Clash> {
  claim every item: Tag {
    if other.dates.overlaps(shot.dates) and other.items.has(item) and shot.items.has(item) {
      result.has(Clash { item, shot: holder, dates: other.dates })
    }
  }

  claim every clash in result {
    clash.shot == holder
      and clash.dates == other.dates
      and other.dates.overlaps(shot.dates)
      and other.items.has(clash.item)
      and shot.items.has(clash.item)
  }

  if not other.dates.overlaps(shot.dates) { return [] }
  other.items.intersection(shot.items).map(item => Clash { item, shot: holder, dates: other.dates })
}

// Counts the clashes without making them, including those that there's no room to list.
pub fn count_clashes(shots: Shots, name: Tag, shot: Shot) -> Int {
  claim result == clashing_pairs(shots.contents(), name, shot)

  var count = 0
  spec var left = shots.contents()
  for row in shots.all() {
    invariant every holder: Tag { identical(left.get(holder), _rest.rows_left().get(holder)) }
    invariant count + clashing_pairs(left, name, shot)
      == clashing_pairs(shots.contents(), name, shot)

    proof pairs_without(left, row.key(), name, shot)
    spec left = left.without(row.key())
    if row.key() == name { continue }
    count += row.read(other => {
      if other.dates.overlaps(shot.dates) { count_shared(other.items, shot.items) } else { 0 }
    })
  }

  count
}

// The number of pairs of an item that `shot` wants, and another shot that has it on a wanted day.
spec fn clashing_pairs(shots: SpecMap<Tag, Shot>, name: Tag, shot: Shot) -> Int {
  shots.entry_list().sum(entry => if entry.key == name { 0 } else { items_held(entry.value, shot) })
}

// If two shots share any day, they share the later of their first days.
spec fn items_held(other: Shot, shot: Shot) -> Int {
  day = max(other.dates.first, shot.dates.first)
  shot.items.keys().count(item => other.holds(item, day) and shot.holds(item, day))
}

proof fn pairs_without(shots: SpecMap<Tag, Shot>, holder: Tag, name: Tag, shot: Shot) {
  claim if shots.get(holder) is some(other) {
    clashing_pairs(shots.without(holder), name, shot)
      == clashing_pairs(shots, name, shot)
        - if holder == name { 0 } else { items_held(other, shot) }
  }
}

// Visits only the smaller set.
fn count_shared(a: Set<Tag>, b: Set<Tag>) -> Int {
  claim result == b.keys().count(item => a.has(item))

  proof shares_no_more(a, b)
  proof shares_no_more(b, a)
  if a.size <= b.size { a.count(item => b.has(item)) } else { b.count(item => a.has(item)) }
}

proof fn shares_no_more(a: Set<Tag>, b: Set<Tag>) {
  claim a.keys().count(item => b.has(item)) <= b.keys().count(item => a.has(item))

  pigeonhole(
    a.keys().filter(item => b.has(item)),
    item => item,
    b.keys().filter(item => a.has(item)),
  )
}
