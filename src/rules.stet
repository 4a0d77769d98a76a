// The rules that `State.rules` runs, in groups. Each group names its rules, and the functions below
// it say what they mean. Those look only at the rows that a change edited.
part of state

// ## People

fn enforce_people_rules(before: State, after: State, user_id: Str, edit tx: Tx) {
  kept_by_admin = tx.keeps_rule(
    "only the admin hands out tokens",
    only_admin_changes_people(before, after, user_id),
  )
  proved require kept_by_admin

  kept_people = tx.keeps_rule("a person keeps their name and role", people_stay(before, after))
  proved require kept_people
}

fn only_admin_changes_people(before: State, after: State, user_id: Str) -> Bool {
  after.people.all_changes(before.people, (_, _, _) => user_id == admin_id)
}

fn people_stay(before: State, after: State) -> Bool {
  after.people.all_changes(before.people, (_, old_person, new_person) => {
    was = old_person else return true
    new_person?.role == was.role
  })
}

// ## The stock and the schedule

fn enforce_schedule_rules(before: State, after: State, user_id: Str, edit tx: Tx) {
  kept_by_coordinator = tx.keeps_rule(
    "only a coordinator changes the stock or a shot",
    only_coordinators_schedule(before, after, user_id),
  )
  proved require kept_by_coordinator

  tx.guard_rule("no item is in two shots at once", no_shots_clash(before, after))
  if not tx.skips_proof {
    proved require if before.has_sound_schedule() { after.has_sound_schedule() }
  }

  kept_numbers =
    tx.keeps_rule("a booking's number isn't used again", booking_numbers_are_new(before, after))
  proved require kept_numbers

  kept_bookings = tx.keeps_rule(
    "a booking stays until it's itself moved or removed, or its shot is canceled",
    bookings_stay(before, after),
  )
  proved require kept_bookings

  kept_owner = tx.keeps_rule(
    "only a shot that isn't canceled has bookings",
    only_active_shots_have_bookings(before, after),
  )
  proved require kept_owner

  kept_in_stock = tx.keeps_rule(
    "a reserved item is in the stock, and stays the same object",
    reserved_items_stay(before, after),
  )
  proved require kept_in_stock

  kept_filmed = tx.keeps_rule(
    "an item that's been filmed stays in the stock as the same object",
    filmed_items_stay(before, after),
  )
  proved require kept_filmed
}

fn only_coordinators_schedule(before: State, after: State, user_id: Str) -> Bool {
  is_coordinator = before.role_of(user_id) == :coordinator
  after.items.all_changes(before.items, (_, _, _) => is_coordinator)
    and after.shots.all_changes(before.shots, (_, _, _) => is_coordinator)
    and after.bookings.all_changes(before.bookings, (_, _, _) => is_coordinator)
}

fn no_shots_clash(before: State, after: State) -> Bool {
  after.shots.all_changes(before.shots, (name, _, new_shot) => {
    shot = new_shot else return true
    schedule.clashes(after.shots, after.bookings, name, shot.own).is_empty()
  })
    and after.bookings.all_changes(before.bookings, ((name, _), _, new_booking) => {
      booking = new_booking else return true
      schedule.clashes(after.shots, after.bookings, name, booking).is_empty()
    })
}

fn booking_numbers_are_new(before: State, after: State) -> Bool {
  after.bookings.all_changes(before.bookings, ((name, number), old_booking, _) => {
    old_booking is not none or before.bookings_made(name) < number <= after.bookings_made(name)
  })
    and after.shots.all_changes(before.shots, (name, _, _) => {
      before.bookings_made(name) <= after.bookings_made(name)
    })
}

fn State.bookings_made(self, name: Tag) -> Int {
  @shots.read(name, shot => shot.bookings_made) else 0
}

// Unless its shot is canceled, a booking that's moved or removed is all that the change touches. So
// that's never a side effect of something else.
fn bookings_stay(before: State, after: State) -> Bool {
  after.bookings.all_changes(before.bookings, (key, old_booking, new_booking) => {
    was = old_booking else return true
    match new_booking {
      some(now) => now.items == was.items and changes_only_booking(before, after, key)
      none => not after.is_active(key.0) or changes_only_booking(before, after, key)
    }
  })
}

fn changes_only_booking(before: State, after: State, key: BookingKey) -> Bool {
  State { people, items, shots, bookings, frames, retakes, approvals } = after
  bookings.all_changes(before.bookings, (changed, _, _) => changed == key)
    and people.all_changes(before.people, (_, _, _) => false)
    and items.all_changes(before.items, (_, _, _) => false)
    and shots.all_changes(before.shots, (_, _, _) => false)
    and frames.all_changes(before.frames, (_, _, _) => false)
    and retakes.all_changes(before.retakes, (_, _, _) => false)
    and approvals.all_changes(before.approvals, (_, _, _) => false)
}

fn only_active_shots_have_bookings(before: State, after: State) -> Bool {
  after.bookings.all_changes(before.bookings, ((name, _), _, new_booking) => {
    new_booking is none or after.is_active(name)
  })
    and after.shots.all_changes(before.shots, (name, _, _) => {
      after.is_active(name) or after.bookings.count_under(name) == 0
    })
}

// This can be broken from either side, by saving a shot or a booking, or by editing the stock.
fn reserved_items_stay(before: State, after: State) -> Bool {
  after.shots.all_changes(before.shots, (_, old_shot, new_shot) => {
    shot = new_shot else return true
    shot.own.items.all(
      tag => after.items.has(tag) or (old_shot is some(was) and was.own.items.has(tag))
    )
  })
    and after.bookings.all_changes(before.bookings, (_, _, new_booking) => {
      booking = new_booking else return true
      booking.items.all(tag => after.items.has(tag))
    })
    and after.items.all_changes(before.items, (tag, old_item, new_item) => {
      was = old_item else return true
      was.is_same_object(new_item) or not after.is_reserved(tag)
    })
}

fn filmed_items_stay(before: State, after: State) -> Bool {
  after.items.all_changes(before.items, (tag, old_item, new_item) => {
    was = old_item else return true
    was.is_same_object(new_item) or not after.is_filmed(tag)
  })
}

// ## Logging a frame

fn enforce_logging_rules(before: State, after: State, user_id: Str, edit tx: Tx) {
  kept_by_animator = tx.keeps_rule(
    "only an animator logs a frame, under their own name",
    only_animators_log(before, after, user_id),
  )
  proved require kept_by_animator

  kept_frames = tx.keeps_rule(
    "a logged frame never changes",
    after.frames.all_old_rows(before.frames, _ => false),
  )
  proved require kept_frames

  kept_reserved = tx.keeps_rule(
    "a frame uses only what its shot has reserved for that day",
    frames_use_reserved_items(before, after),
  )
  proved require kept_reserved

  kept_kinds =
    tx.keeps_rule("a frame uses each item as what it is", frames_use_right_items(before, after))
  proved require kept_kinds

  kept_retired = tx.keeps_rule(
    "a retired item isn't newly reserved or filmed",
    retired_items_stay_out_of_use(before, after),
  )
  proved require kept_retired
}

fn only_animators_log(before: State, after: State, user_id: Str) -> Bool {
  is_animator = before.role_of(user_id) == :animator
  after.frames.all_new_values(
    before.frames,
    frame => frame.animator,
    name => is_animator and name == user_id,
  )
}

// A shot may have thousands of bookings, so the frames of a hold are checked by their first.
fn frames_use_reserved_items(before: State, after: State) -> Bool {
  after.frames.all_changes(before.frames, (key, _, new_frame) => {
    frame = new_frame else return true
    repeats_new_frame(before, after, key, frame) or after.unreserved_items(key.0, frame).is_empty()
  })
}

// This change also logs the frame before this one, and the two are the same.
fn repeats_new_frame(before: State, after: State, key: FrameKey, frame: Frame) -> Bool {
  (name, take_number, number) = key
  previous = FrameNumber.of(number - 1) else return false
  not before.frames.has((name, take_number, previous))
    and after.frames.read((name, take_number, previous), it => it == frame) == true
}

fn frames_use_right_items(before: State, after: State) -> Bool {
  after.frames.all_changes(before.frames, (_, _, new_frame) => {
    frame = new_frame else return true
    after.wrong_items(frame.setup).is_empty()
  })
}

// A shot or a booking may keep a retired item, but only for the dates that it already had it.
fn retired_items_stay_out_of_use(before: State, after: State) -> Bool {
  after.shots.all_changes(before.shots, (_, old_shot, new_shot) => {
    shot = new_shot else return true
    shot.own.items.all(tag => {
      (old_shot is some(was) and was.own.dates == shot.own.dates and was.own.items.has(tag))
        or not after.is_retired(tag)
    })
  })
    and after.bookings.all_changes(before.bookings, (_, _, new_booking) => {
      booking = new_booking else return true
      after.retired_among(booking.items).is_empty()
    })
    and after.frames.all_changes(before.frames, (_, _, new_frame) => {
      frame = new_frame else return true
      after.retired_among(frame.items()).is_empty()
    })
}

// ## Retakes and approvals

fn enforce_retake_rules(before: State, after: State, user_id: Str, edit tx: Tx) {
  kept_by_supervisor = tx.keeps_rule(
    "only a supervisor approves, and only a frame that's been logged",
    only_supervisors_approve(before, after, user_id),
  )
  proved require kept_by_supervisor

  kept_by_crew = tx.keeps_rule(
    "only an animator or a supervisor opens or cancels a retake",
    only_crew_plans_retakes(before, after, user_id),
  )
  proved require kept_by_crew

  kept_logged = tx.keeps_rule(
    "a retake is of frames that have been logged",
    retakes_are_of_logged_frames(before, after),
  )
  proved require kept_logged

  kept_retakes =
    tx.keeps_rule("a retake keeps its frames, and is closed only once", retakes_stay(before, after))
  proved require kept_retakes

  kept_continuity = tx.keeps_rule(
    "an approved retake begins with the recorded continuity",
    approved_retakes_match(before, after),
  )
  proved require kept_continuity

  kept_cut = tx.keeps_rule(
    "a frame is replaced only by approving a retake of it",
    only_retakes_replace_frames(before, after),
  )
  proved require kept_cut

  kept_whole =
    tx.keeps_rule("an approved retake is cut in whole", approved_retakes_are_cut_in(before, after))
  proved require kept_whole

  // The route compares a first frame with the recorded one, and not with the one that it
  // replaces. So the proof of this rule needs `is_valid`.
  has_no_swaps = approved_retakes_have_no_swaps(before, after)
  tx.guard_rule(
    "a frame that's replaced keeps its set and its puppets, or takes those its retake has kept",
    has_no_swaps,
  )
  if not tx.skips_proof {
    proved require if before.is_valid() { has_no_swaps }
  }
}

fn only_supervisors_approve(before: State, after: State, user_id: Str) -> Bool {
  is_supervisor = before.role_of(user_id) == :supervisor
  after.approvals.all_changes(before.approvals, ((name, number), _, new_approval) => {
    approval = new_approval else return false
    is_supervisor
      and approval.supervisor == user_id
      and after.frames.has((name, approval.take_number, number))
  })
    and after.retakes.all_changes(
      before.retakes,
      (_, _, retake) => is_supervisor or retake?.status != :approved,
    )
}

fn only_crew_plans_retakes(before: State, after: State, user_id: Str) -> Bool {
  is_crew = before.role_of(user_id) is some(:animator | :supervisor)
  after.retakes.all_changes(before.retakes, (_, _, _) => is_crew)
}

fn retakes_are_of_logged_frames(before: State, after: State) -> Bool {
  after.retakes.all_changes(before.retakes, ((name, _), old_retake, new_retake) => {
    (none, some(retake)) = (old_retake, new_retake) else return true
    after.first_unlogged(name, original, retake.span) is none
  })
}

fn retakes_stay(before: State, after: State) -> Bool {
  after.retakes.all_changes(before.retakes, (_, old_retake, new_retake) => {
    was = old_retake else return true
    was.status is :open and new_retake?.span == was.span
  })
}

fn approved_retakes_match(before: State, after: State) -> Bool {
  after.retakes.all_changes(before.retakes, ((name, retake), _, new_retake) => {
    some(Retake { span, status: :approved }) = new_retake else return true
    recorded_take = before.recorded_take(name, span.first)
    recorded = before.frames.get((name, recorded_take, span.first)) else return false
    logged = after.frames.get((name, retake, span.first)) else return false
    continuity.differences(recorded.setup, logged.setup).is_empty()
  })
}

fn only_retakes_replace_frames(before: State, after: State) -> Bool {
  after.approvals.all_changes(before.approvals, ((name, number), old_approval, new_approval) => {
    approval = new_approval else return false
    retake = RetakeNumber.of(approval.take_number) else return old_approval is none
    before.retakes.get((name, retake))?.status == :open
      and after.retakes.get((name, retake)) is some(Retake { span, status: :approved })
      and span.first <= number <= span.last
  })
}

fn approved_retakes_are_cut_in(before: State, after: State) -> Bool {
  after.retakes.all_changes(before.retakes, ((name, retake), _, new_retake) => {
    some(Retake { span, status: :approved }) = new_retake else return true
    after.is_cut_in(name, retake, span)
  })
}

fn State.is_cut_in(self, name: Tag, retake: RetakeNumber, span: Span) -> Bool {
  claim result == every number: FrameNumber {
    if span.first <= number <= span.last {
      @frames.row((name, retake, number)) is not none
        and @approvals.row((name, number))?.take_number == retake
    }
  }

  for number in span.first..span.last + 1 {
    if not @frames.has((name, retake, number)) or @take_in_use(name, number) != retake {
      return false
    }
  }

  true
}

// Other rules say that only approving a retake replaces a frame.
fn approved_retakes_have_no_swaps(before: State, after: State) -> Bool {
  after.retakes.all_changes(before.retakes, ((name, retake), _, new_retake) => {
    some(Retake { span, status: :approved }) = new_retake else return true
    before.is_without_swaps(name, retake, span)
  })
}

// ## Where a take's frames go

fn enforce_frame_order_rules(before: State, after: State, edit tx: Tx) {
  kept_in_retake = tx.keeps_rule(
    "a retake's frame is logged while it's open, and within its span",
    frames_fit_their_retakes(before, after),
  )
  proved require kept_in_retake

  kept_order =
    tx.keeps_rule("a take's frames are logged in order", frames_are_in_order(before, after))
  proved require kept_order

  kept_apart = tx.keeps_rule("no two open retakes share a frame", no_retakes_overlap(before, after))
  proved require kept_apart
}

fn frames_fit_their_retakes(before: State, after: State) -> Bool {
  after.frames.all_changes(before.frames, ((name, take_number, number), _, _) => {
    retake = RetakeNumber.of(take_number) else return true
    after.retakes.get((name, retake)) is some(Retake { span, status: :open })
      and span.first <= number <= span.last
  })
}

fn frames_are_in_order(before: State, after: State) -> Bool {
  after.frames.all_changes(before.frames, ((name, take_number, number), _, _) => {
    previous = FrameNumber.of(number - 1) else return true
    after.frames.has((name, take_number, previous))
      or (RetakeNumber.of(take_number) is some(retake)
        and after.retakes.get((name, retake))?.span.first == number)
  })
}

fn no_retakes_overlap(before: State, after: State) -> Bool {
  after.retakes.all_changes(before.retakes, ((name, retake), _, new_retake) => {
    some(Retake { span, status: :open }) = new_retake else return true
    after.open_retakes_on(name, span).all(other => other == retake)
  })
}

// ## The end of a shot

fn enforce_shot_ending_rules(before: State, after: State, edit tx: Tx) {
  kept_canceled = tx.keeps_rule(
    "canceling a shot is final",
    after.shots.all_old_rows(before.shots, shot => not shot.is_canceled),
  )
  proved require kept_canceled

  kept_active = tx.keeps_rule(
    "nothing is logged, retaken or approved in a canceled shot",
    only_active_shots_are_filmed(before, after),
  )
  proved require kept_active

  kept_shots =
    tx.keeps_rule("a shot that has frames is never removed", filmed_shots_stay(before, after))
  proved require kept_shots
}

fn only_active_shots_are_filmed(before: State, after: State) -> Bool {
  after.frames.all_changes(before.frames, ((name, _, _), _, _) => after.is_active(name))
    and after.retakes.all_changes(before.retakes, ((name, _), _, _) => after.is_active(name))
    and after.approvals.all_changes(before.approvals, ((name, _), _, _) => after.is_active(name))
}

fn filmed_shots_stay(before: State, after: State) -> Bool {
  after.shots.all_changes(before.shots, (name, _, new_shot) => {
    new_shot is not none or after.frames.count_under(name) == 0
  })
}
