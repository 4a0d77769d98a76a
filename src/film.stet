// What's been filmed for a shot.
import time { Date }
import ./continuity { Setup }
import ./schedule { Shot }
import ./tags { Tag }

// At 24 frames a second, this allows a shot of about seven minutes.
pub type FrameNumber = Int where 1 <= it <= 10_000

// `day` is the date in the studio when the frame was logged.
pub data Frame { setup: Setup, animator: Text, logged_at: Moment, day: Date }

pub fn unreserved_items(shot: Shot, setup: Setup) -> List<Tag> {
  claim result.is_empty()
    == (shot.items.has(setup.set) and every _, figure in setup.characters {
      shot.items.has(figure.puppet) and shot.items.has(figure.face)
    })

  var found = List<Tag>()
  if not shot.items.has(setup.set) { found.push(setup.set) }
  for _, figure in setup.characters {
    if not shot.items.has(figure.puppet) { found.push(figure.puppet) }
    if not shot.items.has(figure.face) { found.push(figure.face) }
  }

  found
}
