// Which shot has which items on which days.
import json { Json }
import time { Date }
import server/store
import ./tags { Tag }

// Both days are included.
pub data Dates { first: Date, last: Date } where first <= last, "can't end before they begin"
pub Dates is Json

pub fn Dates.has(self, day: Date) -> Bool { @first <= day <= @last }

fn Dates.overlaps(self, other: Dates) -> Bool { @first <= other.last and other.first <= @last }

// A shot has each of its items for all of its dates.
pub data Shot { dates: Dates, items: Set<Tag>, is_canceled: Bool = false }
  where not is_canceled or items.is_empty()

pub type Shots = store.Table<Tag, Shot>

spec fn Shot.holds(self, item: Tag, day: Date) -> Bool {
  @items.has(item) and @dates.first <= day <= @dates.last
}

// The harm that reserving has to prevent. It's stated day by day, and doesn't rely on `overlaps`.
pub spec fn has_no_double_booking(shots: Shots) -> Bool {
  every one: Tag, other: Tag, item: Tag, day: Date {
    if shots.row(one) is some(a) and shots.row(other) is some(b) {
      if a.holds(item, day) and b.holds(item, day) { one == other }
    }
  }
}

// No other shot has any of this one's items on any of its days.
pub spec fn is_free(shots: Shots, name: Tag, shot: Shot) -> Bool {
  every holder: Tag, item: Tag, day: Date {
    if holder != name and shots.row(holder) is some(other) {
      not (other.holds(item, day) and shot.holds(item, day))
    }
  }
}

// An item that's wanted, and the shot that already has it.
pub data Clash is Json { item: Tag, shot: Tag, dates: Dates }

// Thousands of faces over a year of shots can make millions of clashes.
pub const max_clashes_listed = 1_000

// Returns what stands in the way of saving `shot` under `name`.
pub fn clashes(shots: Shots, name: Tag, shot: Shot) -> List<Clash> {
  claim result.size <= max_clashes_listed

  // Every item that another shot has on one of these days is reported.
  claim every holder: Tag, item: Tag, day: Date {
    if holder != name and shots.row(holder) is some(other) {
      if other.holds(item, day) and shot.holds(item, day) {
        result.has(Clash { item, shot: holder, dates: other.dates })
      }
    }
  }

  // Nothing else is, so an item that's free can always be reserved.
  claim every clash in result {
    spec day = max(clash.dates.first, shot.dates.first)
    clash.shot != name
      and shots.row(clash.shot) is some(other)
      and other.dates == clash.dates
      and other.holds(clash.item, day)
      and shot.holds(clash.item, day)
  }

  claim result.is_empty() == is_free(shots, name, shot)

  var found = List<Clash>()
  for row in shots.all() {
    invariant every holder: Tag, item: Tag {
      if holder != name
          and shots.row(holder) is some(other)
          and _rest.rows_left().get(holder) is none {
        if other.dates.overlaps(shot.dates) and other.items.has(item) and shot.items.has(item) {
          found.has(Clash { item, shot: holder, dates: other.dates })
        }
      }
    }

    if row.key() != name {
      found += row.read(other => clashes_with(row.key(), other, shot))
    }
  }

  found
}

fn clashes_with(holder: Tag, other: Shot, shot: Shot) -> List<Clash> {
  claim every item: Tag {
    if other.dates.overlaps(shot.dates) and other.items.has(item) and shot.items.has(item) {
      result.has(Clash { item, shot: holder, dates: other.dates })
    }
  }

  claim every clash in result {
    clash.shot == holder
      and clash.dates == other.dates
      and other.dates.overlaps(shot.dates)
      and other.items.has(clash.item)
      and shot.items.has(clash.item)
  }

  if not other.dates.overlaps(shot.dates) { return [] }
  other.items.intersection(shot.items).map(item => Clash { item, shot: holder, dates: other.dates })
}
