// What has to be checked before a take gains frames, whether they're logged one at a time or held.
import error
import settings
import time { Date }
import zone { Zone }
import server/http { Response }
import ./film { Frame, FrameNumber, RetakeNumber, Span, TakeNumber }
import ./refusals
import ./state { State }
import ./tags { Tag }

// The day that a frame is filmed on is the studio's, by its time zone.
pub fn studio_day(now: Moment) -> Date { settings.Given<Zone>.get().to_local(now).date }

// Returns the frames that this take may have. It fails if the take can't be filmed any more.
pub fn span_of_take(state: State, name: Tag, take_number: TakeNumber) -> Span {
  if RetakeNumber.of(take_number) is some(retake) { return state.span_of_open_retake(name, retake) }
  _ = state.active_shot(name)
  film.longest_shot
}

// Fails unless this is the frame that the take needs next.
pub fn require_next(state: State, name: Tag, take_number: TakeNumber, number: FrameNumber) {
  span = span_of_take(state, name, take_number)
  latest = state.frames.all().under((name, take_number)).reversed().limit(1).keys()
  next = if latest.first() is some((_, _, logged)) { logged + 1 } else { span.first }
  require_within(span, next)
  if number != next {
    fail error.conflict("the next frame is {next}", code: "wrong_frame")
  }
}

pub fn require_within(span: Span, number: Int) {
  if not span.has(number) {
    fail error.conflict("frame {span.last} was the last", code: "no_more_frames")
  }
}

// Says why the shot can't film this frame's items on its day, by failing or with a refusal.
pub fn refusal_to_film(state: State, name: Tag, frame: Frame) -> Response? {
  if not state.is_scheduled(name, frame.day) {
    fail error.conflict("the shot isn't scheduled for today", code: "not_scheduled")
  }

  wrong = state.wrong_items(frame.setup)
  if not wrong.is_empty() { return refusals.wrong_items(wrong) }

  unreserved = state.unreserved_items(name, frame)
  if not unreserved.is_empty() { return refusals.not_reserved(unreserved) }

  retired = state.retired_among(frame.items())
  if not retired.is_empty() { return refusals.item_retired(retired) }

  none
}
