// What's true of all the stored data, and not only of the rows that a change edited. None of this
// runs. A new studio starts out valid, and `State.rules` has it proved that every change keeps it
// so.
part of state

pub spec fn State.is_valid(self) -> Bool {
  @stocks_every_reserved_item()
    and @has_no_stray_frame()
    and @has_every_frame_it_refers_to()
    and @has_no_frame_in_two_retakes()
    and @numbers_retakes_in_order()
    and @uses_the_recorded_sets_and_puppets()
}

pub proof fn new_studio_is_valid() { claim State {}.is_valid() }

spec fn State.stocks_every_reserved_item(self) -> Bool {
  (every name: Tag, tag: Tag {
    if @shots.row(name) is some(shot) and shot.own.items.has(tag) { @items.row(tag) is not none }
  })
    and (every key: BookingKey, tag: Tag {
      if @bookings.row(key) is some(booking) and booking.items.has(tag) {
        @items.row(tag) is not none
      }
    })
}

// Frames are read through their shot or their retake, so one that had neither would be lost.
spec fn State.has_no_stray_frame(self) -> Bool {
  every name: Tag, take_number: TakeNumber, number: FrameNumber {
    if @frames.row((name, take_number, number)) is not none {
      @shots.row(name) is not none
        and if RetakeNumber.of(take_number) is some(retake) {
          @retakes.row((name, retake)) is some(Retake { span, .. })
            and span.first <= number <= span.last
        }
    }
  }
}

// A shot is listed by walking its originals, and looking up the take that each approval names.
spec fn State.has_every_frame_it_refers_to(self) -> Bool {
  (every name: Tag, retake: RetakeNumber {
    if @retakes.row((name, retake)) is some(Retake { span, .. }) {
      @has_logged(name, original, span)
    }
  })
    and (every name: Tag, number: FrameNumber {
      if @approvals.row((name, number)) is not none {
        @frames.row((name, original, number)) is not none
          and @frame_in_use(name, number) is not none
      }
    })
}

// The frames that this retake is of, if it's open.
pub spec fn State.open_span(self, name: Tag, retake: RetakeNumber) -> Span? {
  if @retakes.row((name, retake)) is some(Retake { span, status: :open }) { span } else { none }
}

spec fn State.is_retaking(self, name: Tag, retake: RetakeNumber, number: FrameNumber) -> Bool {
  @open_span(name, retake) is some(span) and span.first <= number <= span.last
}

spec fn State.has_no_frame_in_two_retakes(self) -> Bool {
  every name: Tag, one: RetakeNumber, other: RetakeNumber, number: FrameNumber {
    if @is_retaking(name, one, number) and @is_retaking(name, other, number) { one == other }
  }
}

// Of two retakes that share a frame, the lower numbered was closed before the other was opened. So
// the newest version of a frame is the one with the highest number.
spec fn State.numbers_retakes_in_order(self) -> Bool {
  (every name: Tag, retake: RetakeNumber {
    if @retakes.row((name, retake)) is not none { retake <= @retakes.count_in(:under(name)) }
  })
    and (every name: Tag, one: RetakeNumber, other: RetakeNumber, number: FrameNumber {
      if @is_retaking(name, one, number) and @sets_continuity(name, other, number) { other < one }
    })
}

// So a retake's first frame, in matching the recorded one, also keeps the set and puppets in use.
spec fn State.uses_the_recorded_sets_and_puppets(self) -> Bool {
  every name: Tag, take_number: TakeNumber, number: FrameNumber {
    if @is_recorded_take(name, take_number, number) and @frame_in_use(name, number) is some(used) {
      @frames.row((name, take_number, number)) is some(recorded)
        and continuity.has_same_set_and_puppets(used.setup, recorded.setup)
    }
  }
}

// The harm that keeping retakes apart has to prevent: an animator sets up to match a frame, and
// it's replaced before the retake is judged.
spec fn frames_being_retaken_stay(before: State, after: State) -> Bool {
  every name: Tag, retake: RetakeNumber, number: FrameNumber {
    if before.is_retaking(name, retake, number) and after.is_retaking(name, retake, number) {
      after.approvals.row((name, number)) == before.approvals.row((name, number))
        and (every take_number: TakeNumber {
          after.sets_continuity(name, take_number, number)
            == before.sets_continuity(name, take_number, number)
        })
        and if before.frame_in_use(name, number) is some(frame) {
          identical(after.frame_in_use(name, number), some(frame))
        }
    }
  }
}

// The harm that comparing a retake has to prevent: a frame of the film comes to show another set,
// or a look-alike in a character's place. It may only change to one that its retake has kept.
spec fn frames_change_only_to_what_was_kept(before: State, after: State) -> Bool {
  every name: Tag, number: FrameNumber {
    if before.frame_in_use(name, number) is some(was)
        and after.frame_in_use(name, number) is some(now) {
      continuity.has_same_set_and_puppets(was.setup, now.setup)
        or (after.approvals.row((name, number)) is some(approval)
          and RetakeNumber.of(approval.take_number) is some(retake)
          and before.open_span(name, retake) is some(span)
          and span.first < number
          and identical(before.frames.row((name, retake, number)), some(now))
          and not before.has_swap_at(name, retake, span.first, number))
    }
  }
}

// The harm that this exception invites: the film jumps to another set or puppet where it didn't. So
// one that's new to a frame is also in the film's frame before it.
spec fn changes_follow_the_frame_before(before: State, after: State) -> Bool {
  every name: Tag, number: FrameNumber {
    if before.frame_in_use(name, number) is some(was)
        and after.frame_in_use(name, number) is some(now) {
      spec previous = if FrameNumber.of(number - 1) is some(it) {
        after.frame_in_use(name, it)
      } else {
        none
      }

      (now.setup.set == was.setup.set or previous?.setup.set == now.setup.set)
        and every character, one in was.setup.characters {
          if now.setup.characters.get(character) is some(other) and other.puppet != one.puppet {
            previous is some(frame)
              and frame.setup.characters.get(character)?.puppet == other.puppet
          }
        }
    }
  }
}

// The harm that a tolerance invites: retakes of a frame each stray a little from the one before. So
// the frame that a retake begins with matches what was recorded, and that's still what's recorded.
spec fn retakes_never_creep(before: State, after: State) -> Bool {
  every name: Tag, retake: RetakeNumber, take_number: TakeNumber {
    if before.open_span(name, retake) is some(span)
        and after.retakes.row((name, retake))?.status == :approved
        and before.is_recorded_take(name, take_number, span.first) {
      after.is_recorded_take(name, take_number, span.first)
        and before.frames.row((name, take_number, span.first)) is some(recorded)
        and after.frame_in_use(name, span.first) is some(now)
        and continuity.setups_match(recorded.setup, now.setup)
    }
  }
}

// Once a retake is approved, it's each of its later frames that the next retake there has to match.
spec fn later_frames_become_the_record(before: State, after: State) -> Bool {
  every name: Tag, retake: RetakeNumber, number: FrameNumber {
    if before.is_retaking(name, retake, number) and after.sets_continuity(name, retake, number) {
      after.is_recorded_take(name, retake, number)
    }
  }
}

// Frames are compared by their tags, so a tag that's been filmed has to go on meaning the same
// object. If it were ever freed, a look-alike could be given it, and would pass in a retake.
spec fn filmed_tags_keep_their_objects(before: State, after: State) -> Bool {
  every key: FrameKey, tag: Tag {
    if before.frames.row(key) is some(frame) and frame.shows(tag) {
      if before.items.row(tag) is some(item) { after.stocks(tag, item.kind, item.character) }
    }
  }
}

// The harm that checking a frame's items has to prevent: a shot films with something that may be on
// another stage that day. This is said of each frame, however many are logged at once.
spec fn new_frames_show_only_their_shots_items(before: State, after: State) -> Bool {
  every key: FrameKey, tag: Tag {
    if before.frames.row(key) is none
        and after.frames.row(key) is some(frame)
        and frame.shows(tag) {
      has_item(after.shots, after.bookings, key.0, tag, frame.day)
    }
  }
}

// The harm that retiring has to prevent: a shot comes to count on a broken item for some day, or
// it's put in front of the camera.
spec fn retired_items_get_no_new_use(before: State, after: State) -> Bool {
  (every tag: Tag, name: Tag, day: Date {
    if after.items.row(tag)?.is_retired == true
        and has_item(after.shots, after.bookings, name, tag, day) {
      has_item(before.shots, before.bookings, name, tag, day)
    }
  })
    and (every tag: Tag, key: FrameKey {
      if after.items.row(tag)?.is_retired == true
          and after.frames.row(key) is some(frame)
          and frame.shows(tag) {
        before.frames.row(key) is not none
      }
    })
}

// ## Why approving a retake keeps continuity

// The only change is that this open retake is approved, and its frames are now the ones in use.
spec fn cuts_in(before: State, after: State, name: Tag, retake: RetakeNumber, span: Span) -> Bool {
  before.open_span(name, retake) == span
    and before.has_logged(name, retake, span)
    and identical(after.frames, before.frames)
    and after.retakes.differs_only_at(before.retakes, (name, retake))
    and after.retakes.row((name, retake)) == Retake { span, status: :approved }
    and every shot: Tag, number: FrameNumber {
      if shot == name and span.first <= number <= span.last {
        after.approvals.row((shot, number))?.take_number == retake
      } else {
        after.approvals.row((shot, number)) == before.approvals.row((shot, number))
      }
    }
}

// The retake becomes the record for its later frames, and every other frame's stays as it was.
proof fn record_after_cut(
  before: State,
  after: State,
  name: Tag,
  retake: RetakeNumber,
  span: Span,
) {
  require before.numbers_retakes_in_order(), cuts_in(before, after, name, retake, span)
  claim every shot: Tag, take_number: TakeNumber, number: FrameNumber {
    after.is_recorded_take(shot, take_number, number)
      == if shot == name and span.first < number <= span.last {
        take_number == retake
      } else {
        before.is_recorded_take(shot, take_number, number)
      }
  }
}

pub spec fn keeps_continuity(before: State, after: State) -> Bool {
  after.uses_the_recorded_sets_and_puppets()
    and frames_change_only_to_what_was_kept(before, after)
    and changes_follow_the_frame_before(before, after)
    and retakes_never_creep(before, after)
}

// It's enough that the first frame matches the record, and the others have no swap.
pub proof fn cut_keeps_continuity(
  before: State,
  after: State,
  name: Tag,
  retake: RetakeNumber,
  span: Span,
) {
  require before.is_valid(), cuts_in(before, after, name, retake, span)
  require any take_number: TakeNumber {
    before.is_recorded_take(name, take_number, span.first)
      and before.frames.row((name, take_number, span.first)) is some(recorded)
      and before.frames.row((name, retake, span.first)) is some(logged)
      and continuity.setups_match(recorded.setup, logged.setup)
  }

  require before.has_no_swap(name, retake, span.first, span.last)

  claim after.uses_the_recorded_sets_and_puppets()
  claim frames_change_only_to_what_was_kept(before, after)
  claim changes_follow_the_frame_before(before, after)
  claim retakes_never_creep(before, after)

  record_after_cut(before, after, name, retake, span)
  prove every one: TakeNumber, other: TakeNumber {
    if before.is_recorded_take(name, one, span.first)
        and before.is_recorded_take(name, other, span.first) {
      one == other
    }
  }
}

// Opening or canceling a retake changes no record.
pub proof fn record_stays(before: State, after: State) {
  require identical(after.frames, before.frames), identical(after.approvals, before.approvals)
  require every name: Tag, take_number: TakeNumber, number: FrameNumber {
    after.sets_continuity(name, take_number, number)
      == before.sets_continuity(name, take_number, number)
  }

  claim after.uses_the_recorded_sets_and_puppets() == before.uses_the_recorded_sets_and_puppets()
}
