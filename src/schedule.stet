// Which shot has which items on which days.
import json { Json }
import time { Date }
import server/store
import ./tags { Tag }

// Both days are included.
pub data Dates { first: Date, last: Date } where first <= last, "can't end before they begin"
pub Dates is Json

pub fn Dates.has(self, day: Date) -> Bool { @first <= day <= @last }

fn Dates.overlaps(self, other: Dates) -> Bool { @first <= other.last and other.first <= @last }

// A shot has each of its items for all of its dates.
pub data Shot { dates: Dates, items: Set<Tag>, is_canceled: Bool = false }
  where not is_canceled or items.is_empty()

pub type Shots = store.Table<Tag, Shot>

// An item that's wanted, and the shot that already has it.
pub data Clash is Json { item: Tag, shot: Tag, dates: Dates }

// Returns what stands in the way of saving `shot` under `name`.
pub fn clashes(shots: Shots, name: Tag, shot: Shot) -> List<Clash> {
  var found = List<Clash>()
  for row in shots.all() {
    if row.key() == name or not row.read(other => other.dates.overlaps(shot.dates)) { continue }
    other = row.value()
    for item in other.items {
      if shot.items.has(item) {
        found.push(Clash { item, shot: row.key(), dates: other.dates })
      }
    }
  }

  found
}
