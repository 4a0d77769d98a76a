// How a retake is judged, both by the routes and by the rules on the stored data.
//
// Its first frame has to match the recorded continuity, and no frame may have a swap. A swap is a
// change of set or puppet that isn't allowed: the frame has another than the frame that it would
// replace, and the retake hasn't kept that one from its first frame on.
part of state

pub data Mismatch { frame: FrameNumber, differences: List<Difference> }

// Returns the earliest of the retake's frames that's at fault, with what differs in that one.
pub fn State.first_mismatch(self, name: Tag, retake: RetakeNumber, span: Span) -> Mismatch? {
  claim match result {
    some(Mismatch { frame, differences }) => @is_first_fault(name, retake, span, frame)
      and @lists_faults(differences, name, retake, span, frame)
    none => @has_no_fault(name, retake, span)
  }

  differences = @frames.read((name, retake, span.first), logged => {
    continuity.differences(@recorded_setup(name, span), logged.setup)
  }) else []

  if not differences.is_empty() { return Mismatch { frame: span.first, differences } }

  @first_swap(name, retake, span)
}

// The continuity that's recorded where a retake of this span begins.
pub fn State.recorded_setup(self, name: Tag, span: Span) -> Setup {
  @frames.get((name, @recorded_take(name, span.first), span.first))?.setup
    else panic("a retake is only opened on frames that have been logged")
}

// Returns the earliest of the retake's later frames to have a swap, with its swaps.
fn State.first_swap(self, name: Tag, retake: RetakeNumber, span: Span) -> Mismatch? {
  claim match result {
    some(Mismatch { frame, differences }) => span.first < frame <= span.last
      and @has_no_swap(name, retake, span.first, frame - 1)
      and @has_swap_at(name, retake, span.first, frame)
      and @lists_swaps(differences, name, retake, span.first, frame)
    none => @has_no_swap(name, retake, span.first, span.last)
  }

  var kept =
    @frames.read((name, retake, span.first), first => Kept.of(first.setup)) else Kept.nothing()
  for number in span.first + 1..span.last + 1 {
    invariant @keeps_just(kept, name, retake, span.first, number - 1)

    // To be kept is to be in every frame, so nothing is kept past one that's missing. The routes
    // leave no gaps, but the claim above is about any stored frames.
    @frames.read((name, retake, number), logged => kept.narrow_to(logged.setup)) else {
      kept = Kept.nothing()
      continue
    }

    prove @keeps_just(kept, name, retake, span.first, number)
    differences = @swaps_at(name, retake, number, kept)
    if not differences.is_empty() { return Mismatch { frame: number, differences } }
  }

  none
}

// Unlike `first_mismatch`, this also compares the first frame with the one that it would replace.
// Nothing counts as kept there, since a first frame would otherwise excuse its own swaps.
fn State.is_without_swaps(self, name: Tag, retake: RetakeNumber, span: Span) -> Bool {
  @swaps_at(name, retake, span.first, Kept.nothing()).is_empty()
    and @first_swap(name, retake, span) is none
}

// Compares a retake's frame with the one that it would replace. A frame that hasn't been logged yet
// has no swaps. `get` would copy thousands of setups.
fn State.swaps_at(
  self,
  name: Tag,
  retake: RetakeNumber,
  number: FrameNumber,
  kept: Kept,
) -> List<Difference> {
  claim match @frames.row((name, retake, number)) {
    some(logged) => @frame_in_use(name, number) is some(replaced)
      and result.is_empty() == changes_only_to(kept, replaced.setup, logged.setup)
      and lists_what_is_swapped(result, replaced.setup, logged.setup, kept)
    none => result.is_empty()
  }

  @frames.read((name, retake, number), logged => {
    @frames.read(
      (name, @take_in_use(name, number), number),
      replaced => swaps(replaced.setup, logged.setup, kept),
    ) else panic("a retake is only opened on frames that have been logged")
  }) else []
}

// Lists just the differences that can't be part of the action: another set, or another puppet for a
// character who is in both. A change to one that's in `kept` isn't a difference.
fn swaps(recorded: Setup, logged: Setup, kept: Kept) -> List<Difference> {
  claim result.is_empty() == changes_only_to(kept, recorded, logged)
  claim lists_what_is_swapped(result, recorded, logged, kept)

  var found = List<Difference>()
  if recorded.set != logged.set and kept.set != logged.set {
    found.push(:set(SetChange { recorded: recorded.set, logged: logged.set }))
  }

  for character, was in recorded.characters {
    invariant every difference: Difference {
      spec is_to_come = difference is :puppet(change) and _rest.has(change.character)
      spec is_real = is_swap(recorded, logged, kept, difference)
      times_listed(found, difference) == once_if(is_real and not is_to_come)
    }

    now = logged.characters.get(character) else continue
    if was.puppet != now.puppet and kept.puppets.get(character) != now.puppet {
      found.push(:puppet(Change { character, recorded: was.puppet, logged: now.puppet }))
    }
  }

  found
}

// The set, and each character's puppet, that a retake has had in every one of its frames so far.
data Kept { set: Tag?, puppets: Map<Tag, Tag> }

fn Kept.nothing() -> Kept { Kept { set: none, puppets: Map() } }

fn Kept.of(first: Setup) -> Kept {
  claim result.set == first.set
  claim every character: Tag {
    result.puppets.get(character) == first.characters.get(character)?.puppet
  }

  var puppets = Map<Tag, Tag>()
  for character, figure in first.characters { puppets[character] = figure.puppet }
  Kept { set: first.set, puppets }
}

// Drops whatever the retake's next frame doesn't have.
fn Kept.narrow_to(edit self, next: Setup) {
  claim @set == if old @set == next.set { old @set } else { none }
  claim every character: Tag {
    spec was = (old @puppets).get(character)
    @puppets.get(character)
      == if was == next.characters.get(character)?.puppet { was } else { none }
  }

  if @set != next.set { @set = none }
  @puppets.retain((character, puppet) => {
    next.characters.get(character) is some(figure) and figure.puppet == puppet
  })
}

// ## What it means for a retake's frame to be at fault

// The first frame has to match the recorded continuity in full. A later one only has to keep the
// set and the puppets, of the frame that it would replace or of the retake so far.
spec fn State.is_at_fault(
  self,
  name: Tag,
  retake: RetakeNumber,
  span: Span,
  number: FrameNumber,
) -> Bool {
  if number != span.first { return @has_swap_at(name, retake, span.first, number) }
  logged = @frames.row((name, retake, number)) else return false
  not any take_number: TakeNumber {
    @is_recorded_take(name, take_number, number)
      and @frames.row((name, take_number, number)) is some(recorded)
      and continuity.setups_match(recorded.setup, logged.setup)
  }
}

pub spec fn State.has_no_fault(self, name: Tag, retake: RetakeNumber, span: Span) -> Bool {
  every number: FrameNumber {
    if span.first <= number <= span.last { not @is_at_fault(name, retake, span, number) }
  }
}

spec fn State.is_first_fault(
  self,
  name: Tag,
  retake: RetakeNumber,
  span: Span,
  number: FrameNumber,
) -> Bool {
  span.first <= number <= span.last
    and @is_at_fault(name, retake, span, number)
    and every earlier: FrameNumber {
      if span.first <= earlier < number { not @is_at_fault(name, retake, span, earlier) }
    }
}

// The frame that it's compared with is quoted as `recorded`, and the retake's as `logged`.
spec fn State.lists_faults(
  self,
  list: [Difference],
  name: Tag,
  retake: RetakeNumber,
  span: Span,
  number: FrameNumber,
) -> Bool {
  if number != span.first { return @lists_swaps(list, name, retake, span.first, number) }

  logged = @frames.row((name, retake, number)) else return false
  any take_number: TakeNumber {
    @is_recorded_take(name, take_number, number)
      and @frames.row((name, take_number, number)) is some(recorded)
      and continuity.lists_what_differs(list, recorded.setup, logged.setup)
  }
}

// ## What a retake has kept
// In these, `first` is the retake's first frame.

spec fn State.keeps_set(
  self,
  name: Tag,
  retake: RetakeNumber,
  first: Int,
  last: Int,
  set: Tag,
) -> Bool {
  every number: FrameNumber {
    if first <= number <= last {
      @frames.row((name, retake, number)) is some(frame) and frame.setup.set == set
    }
  }
}

spec fn State.keeps_puppet(
  self,
  name: Tag,
  retake: RetakeNumber,
  first: Int,
  last: Int,
  character: Tag,
  puppet: Tag,
) -> Bool {
  every number: FrameNumber {
    if first <= number <= last {
      @frames.row((name, retake, number)) is some(frame)
        and frame.setup.characters.get(character)?.puppet == puppet
    }
  }
}

spec fn State.keeps_just(
  self,
  kept: Kept,
  name: Tag,
  retake: RetakeNumber,
  first: Int,
  last: Int,
) -> Bool {
  (every set: Tag {
    (kept.set == set) == @keeps_set(name, retake, first, last, set)
  })
    and (every character: Tag, puppet: Tag {
      (kept.puppets.get(character) == puppet)
        == @keeps_puppet(name, retake, first, last, character, puppet)
    })
}

// ## What a swap is

// This frame has another set or puppet than the one that it would replace, and the retake hasn't
// had that set or puppet in every frame up to it.
spec fn State.has_swap_at(
  self,
  name: Tag,
  retake: RetakeNumber,
  first: Int,
  number: FrameNumber,
) -> Bool {
  logged = @frames.row((name, retake, number)) else return false
  replaced = @frame_in_use(name, number) else return true
  (was, now) = (replaced.setup, logged.setup)
  (was.set != now.set and not @keeps_set(name, retake, first, number, now.set))
    or any character, one in was.characters {
      now.characters.get(character) is some(other)
        and one.puppet != other.puppet
        and not @keeps_puppet(name, retake, first, number, character, other.puppet)
    }
}

spec fn State.has_no_swap(self, name: Tag, retake: RetakeNumber, first: Int, last: Int) -> Bool {
  every number: FrameNumber {
    if first < number <= last { not @has_swap_at(name, retake, first, number) }
  }
}

// Each of this frame's swaps is in the list once, and nothing else is in it. The frame that it
// would replace is quoted as `recorded`, and the retake's as `logged`.
spec fn State.lists_swaps(
  self,
  list: [Difference],
  name: Tag,
  retake: RetakeNumber,
  first: Int,
  number: FrameNumber,
) -> Bool {
  logged = @frames.row((name, retake, number)) else return false
  replaced = @frame_in_use(name, number) else return false
  every difference: Difference {
    spec is_real = setups_differ_by(replaced.setup, logged.setup, difference) and match difference {
      :set(change) => not @keeps_set(name, retake, first, number, change.logged)
      :puppet(change) =>
        not @keeps_puppet(name, retake, first, number, change.character, change.logged)
      else => false
    }

    times_listed(list, difference) == once_if(is_real)
  }
}

// The two have the same set and puppets, except where `b` has the one that's in `kept`.
spec fn changes_only_to(kept: Kept, a: Setup, b: Setup) -> Bool {
  (a.set == b.set or kept.set == b.set) and every character, one in a.characters {
    if b.characters.get(character) is some(other) {
      one.puppet == other.puppet or kept.puppets.get(character) == other.puppet
    }
  }
}

// Each change to a set or a puppet that isn't in `kept` is in the list once, and nothing else is.
spec fn lists_what_is_swapped(
  list: [Difference],
  recorded: Setup,
  logged: Setup,
  kept: Kept,
) -> Bool {
  every difference: Difference {
    times_listed(list, difference) == once_if(is_swap(recorded, logged, kept, difference))
  }
}

spec fn is_swap(a: Setup, b: Setup, kept: Kept, difference: Difference) -> Bool {
  setups_differ_by(a, b, difference) and match difference {
    :set(change) => kept.set != change.logged
    :puppet(change) => kept.puppets.get(change.character) != change.logged
    else => false
  }
}
