// What's been filmed for a shot.
import json { Json }
import time { Date }
import server/store
import ./continuity { Setup }
import ./tags { Tag }

// At 24 frames a second, this allows a shot of about seven minutes.
const max_frames = 10_000

pub type FrameNumber = Int where 1 <= it <= max_frames

// Consecutive frames, including both ends.
pub data Span { first: FrameNumber, last: FrameNumber }
  where first <= last, "can't end before it begins"

pub Span is Json

pub const longest_shot = Span { first: 1, last: max_frames }

pub fn Span.has(self, number: Int) -> Bool { @first <= number <= @last }

pub fn Span.overlaps(self, other: Span) -> Bool { @first <= other.last and other.first <= @last }

// A shot's frames are first filmed as its original take. Its retakes are numbered from 1.
pub type TakeNumber = Int where 0 <= it
pub type RetakeNumber = TakeNumber where 1 <= it
pub const original: TakeNumber = 0

pub type Status = open | approved | canceled
pub Status is Json

// A retake films the frames in `span` again, one for one and under the same numbers.
pub data Retake { span: Span, status: Status }

// `day` is the date in the studio when the frame was logged.
pub data Frame { setup: Setup, animator: Text, logged_at: Moment, day: Date }

pub spec fn Frame.shows(self, item: Tag) -> Bool {
  @setup.set == item
    or any _, figure in @setup.characters { figure.puppet == item or figure.face == item }
}

pub fn Frame.items(self) -> Set<Tag> {
  claim every item: Tag { result.has(item) == @shows(item) }

  var found = Set<Tag>()
  @add_items_to(edit found)
  found
}

pub fn Frame.add_items_to(self, edit found: Set<Tag>) {
  claim every item: Tag { found.has(item) == ((old found).has(item) or @shows(item)) }

  found.add(@setup.set)
  for _, figure in @setup.characters {
    invariant every item: Tag {
      spec is_added = @setup.set == item or any character, done in @setup.characters {
        not _rest.has(character) and (done.puppet == item or done.face == item)
      }

      found.has(item) == ((old found).has(item) or is_added)
    }

    found.add(figure.puppet)
    found.add(figure.face)
  }
}

// Says which take of a frame the shot uses. Until it has one, a frame is the original.
pub data Approval { take_number: TakeNumber, supervisor: Text, approved_at: Moment }

// By shot and frame number.
pub type Approvals = store.Table<(Tag, FrameNumber), Approval>

// A retake replaces the frames in its span. Approving the originals leaves alone any frame that's
// already approved, so it can't undo a retake.
pub fn approve(edit approvals: Approvals, shot: Tag, span: Span, approval: Approval) {
  claim every key: (Tag, FrameNumber) {
    spec was = (old approvals).row(key)
    approvals.row(key)
      == if key.0 == shot
          and span.has(key.1)
          and (approval.take_number != original or was is none) {
            some(approval)
          } else {
            was
          }
  }

  is_retake = approval.take_number != original
  for number in span.first..span.last + 1 {
    if is_retake or not approvals.has((shot, number)) { approvals.put((shot, number), approval) }
  }
}
