// What's true of all the stored data, and not only of the rows that a change edited. None of this
// runs. A new studio starts out valid, and `State.rules` has it proved that every change keeps it
// so.
part of state

spec fn State.is_valid(self) -> Bool {
  @stocks_every_reserved_item()
    and @has_no_stray_frame()
    and @has_every_frame_it_refers_to()
    and @has_no_frame_in_two_retakes()
}

pub proof fn new_studio_is_valid() { claim State {}.is_valid() }

spec fn State.stocks_every_reserved_item(self) -> Bool {
  every name: Tag, tag: Tag {
    if @shots.row(name) is some(shot) and shot.items.has(tag) { @items.row(tag) is not none }
  }
}

// Frames are read through their shot or their retake, so one that had neither would be lost.
spec fn State.has_no_stray_frame(self) -> Bool {
  every name: Tag, take_number: TakeNumber, number: FrameNumber {
    if @frames.row((name, take_number, number)) is not none {
      @shots.row(name) is not none
        and if RetakeNumber.of(take_number) is some(retake) {
          @retakes.row((name, retake)) is some(Retake { span, .. })
            and span.first <= number <= span.last
        }
    }
  }
}

// A shot is listed by walking its originals, and looking up the take that each approval names.
spec fn State.has_every_frame_it_refers_to(self) -> Bool {
  (every name: Tag, retake: RetakeNumber {
    if @retakes.row((name, retake)) is some(Retake { span, .. }) {
      @has_logged(name, original, span)
    }
  })
    and (every name: Tag, number: FrameNumber {
      if @approvals.row((name, number)) is not none {
        @frames.row((name, original, number)) is not none
          and @frame_in_use(name, number) is not none
      }
    })
}

// The frames that this retake is of, if it's open.
pub spec fn State.open_span(self, name: Tag, retake: RetakeNumber) -> Span? {
  if @retakes.row((name, retake)) is some(Retake { span, status: :open }) { span } else { none }
}

spec fn State.is_retaking(self, name: Tag, retake: RetakeNumber, number: FrameNumber) -> Bool {
  @open_span(name, retake) is some(span) and span.first <= number <= span.last
}

spec fn State.has_no_frame_in_two_retakes(self) -> Bool {
  every name: Tag, one: RetakeNumber, other: RetakeNumber, number: FrameNumber {
    if @is_retaking(name, one, number) and @is_retaking(name, other, number) { one == other }
  }
}

// The harm that keeping retakes apart has to prevent: an animator sets up to match a frame, and
// it's replaced before the retake is judged.
spec fn frames_being_retaken_stay(before: State, after: State) -> Bool {
  every name: Tag, retake: RetakeNumber, number: FrameNumber {
    if before.is_retaking(name, retake, number) and after.is_retaking(name, retake, number) {
      after.approvals.row((name, number)) == before.approvals.row((name, number))
        and if before.frame_in_use(name, number) is some(frame) {
          identical(after.frame_in_use(name, number), some(frame))
        }
    }
  }
}

// The harm that comparing a retake has to prevent: a frame of the film comes to show another set,
// or a look-alike in a character's place.
spec fn frames_keep_their_sets_and_puppets(before: State, after: State) -> Bool {
  every name: Tag, number: FrameNumber {
    if before.frame_in_use(name, number) is some(was)
        and after.frame_in_use(name, number) is some(now) {
      continuity.has_same_set_and_puppets(was.setup, now.setup)
    }
  }
}

// The harm that a tolerance invites: retakes of a frame each stray a little from the one before. So
// the frame that a retake begins with matches what was recorded, and that's still what's recorded.
spec fn retakes_never_creep(before: State, after: State) -> Bool {
  every name: Tag, retake: RetakeNumber, take_number: TakeNumber {
    if before.open_span(name, retake) is some(span)
        and after.retakes.row((name, retake))?.status == :approved
        and before.is_recorded_take(name, take_number, span.first) {
      after.is_recorded_take(name, take_number, span.first)
        and before.frames.row((name, take_number, span.first)) is some(recorded)
        and after.frame_in_use(name, span.first) is some(now)
        and continuity.setups_match(recorded.setup, now.setup)
    }
  }
}

// Frames are compared by their tags, so a tag that's been filmed has to go on meaning the same
// object. If it were ever freed, a look-alike could be given it, and would pass in a retake.
spec fn filmed_tags_keep_their_objects(before: State, after: State) -> Bool {
  every key: FrameKey, tag: Tag {
    if before.frames.row(key) is some(frame) and frame.shows(tag) {
      if before.items.row(tag) is some(item) { after.items.row(tag) == item }
    }
  }
}
