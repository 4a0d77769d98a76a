// How a frame is shown, by the routes that read frames and by those that log them.
import error
import json { Json }
import ./continuity { Setup }
import ./film { Frame, FrameNumber, RetakeNumber, TakeNumber }
import ./state { State }
import ./tags { Tag }

pub data FrameReply {
  number: FrameNumber,
  retake: RetakeNumber?,
  setup: Setup,
  animator: Text,
  logged_at: Moment,
  approved_by: Text?,
  approved_at: Moment?,
}

pub FrameReply is Json

pub fn reply_for(
  state: State,
  name: Tag,
  take_number: TakeNumber,
  number: FrameNumber,
) -> FrameReply {
  Frame { setup, animator, logged_at, .. } =
    error.found(state.frames.get((name, take_number, number)))
  approval = if take_number == state.take_in_use(name, number) {
    state.approvals.get((name, number))
  } else {
    none
  }

  FrameReply {
    number,
    retake: RetakeNumber.of(take_number),
    setup,
    animator,
    logged_at,
    approved_by: approval?.supervisor,
    approved_at: approval?.approved_at,
  }
}
