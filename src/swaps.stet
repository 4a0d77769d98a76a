// Which changes of set or puppet a retake may make in its later frames.
part of state

pub data Mismatch { frame: FrameNumber, differences: List<Difference> }

// Returns the earliest of the retake's later frames to have a swap that it may not, with its swaps.
pub fn State.first_swap(self, name: Tag, retake: RetakeNumber, span: Span) -> Mismatch? {
  claim match result {
    some(Mismatch { frame, differences }) => span.first < frame <= span.last
      and @has_no_swap(name, retake, span.first, frame - 1)
      and @has_swap_at(name, retake, span.first, frame)
      and @lists_swaps(differences, name, retake, span.first, frame)
    none => @has_no_swap(name, retake, span.first, span.last)
  }

  var kept = @frames.read((name, retake, span.first), first => Kept.of(first.setup)) else Kept {}
  for number in span.first + 1..span.last + 1 {
    invariant @keeps_just(kept, name, retake, span.first, number - 1)

    @frames.read((name, retake, number), logged => kept.narrow_to(logged.setup)) else {
      kept = Kept {}
      continue
    }

    prove @keeps_just(kept, name, retake, span.first, number)
    differences = @swaps_at(name, retake, number, kept)
    if not differences.is_empty() { return Mismatch { frame: number, differences } }
  }

  none
}

// Compares a retake's frame with the one that it would replace. A frame that hasn't been logged yet
// has no swaps. `get` would copy thousands of setups.
fn State.swaps_at(
  self,
  name: Tag,
  retake: RetakeNumber,
  number: FrameNumber,
  kept: Kept,
) -> List<Difference> {
  claim match @frames.row((name, retake, number)) {
    some(logged) => @frame_in_use(name, number) is some(replaced)
      and result.is_empty() == continuity.swaps_only_to(kept, replaced.setup, logged.setup)
      and continuity.lists_what_is_swapped(result, replaced.setup, logged.setup, kept)
    none => result.is_empty()
  }

  @frames.read((name, retake, number), logged => {
    @frames.read(
      (name, @take_in_use(name, number), number),
      replaced => continuity.swaps(replaced.setup, logged.setup, kept),
    ) else panic("a retake is only opened on frames that have been logged")
  }) else []
}

// ## What a retake has kept
// In these, `first` is the retake's first frame.

spec fn State.keeps_set(
  self,
  name: Tag,
  retake: RetakeNumber,
  first: Int,
  last: Int,
  set: Tag,
) -> Bool {
  every number: FrameNumber {
    if first <= number <= last {
      @frames.row((name, retake, number)) is some(frame) and frame.setup.set == set
    }
  }
}

spec fn State.keeps_puppet(
  self,
  name: Tag,
  retake: RetakeNumber,
  first: Int,
  last: Int,
  character: Tag,
  puppet: Tag,
) -> Bool {
  every number: FrameNumber {
    if first <= number <= last {
      @frames.row((name, retake, number)) is some(frame)
        and frame.setup.characters.get(character)?.puppet == puppet
    }
  }
}

spec fn State.keeps_just(
  self,
  kept: Kept,
  name: Tag,
  retake: RetakeNumber,
  first: Int,
  last: Int,
) -> Bool {
  (every set: Tag {
    (kept.set == set) == @keeps_set(name, retake, first, last, set)
  })
    and (every character: Tag, puppet: Tag {
      (kept.puppets.get(character) == puppet)
        == @keeps_puppet(name, retake, first, last, character, puppet)
    })
}

// ## What it may not swap

// This frame has another set or puppet than the one that it would replace, and the retake hasn't
// had that set or puppet in every frame up to it.
pub spec fn State.has_swap_at(
  self,
  name: Tag,
  retake: RetakeNumber,
  first: Int,
  number: FrameNumber,
) -> Bool {
  logged = @frames.row((name, retake, number)) else return false
  replaced = @frame_in_use(name, number) else return true
  (was, now) = (replaced.setup, logged.setup)
  (was.set != now.set and not @keeps_set(name, retake, first, number, now.set))
    or any character, one in was.characters {
      now.characters.get(character) is some(other)
        and one.puppet != other.puppet
        and not @keeps_puppet(name, retake, first, number, character, other.puppet)
    }
}

pub spec fn State.has_no_swap(
  self,
  name: Tag,
  retake: RetakeNumber,
  first: Int,
  last: Int,
) -> Bool {
  every number: FrameNumber {
    if first < number <= last { not @has_swap_at(name, retake, first, number) }
  }
}

// Each of this frame's swaps is in the list once, and nothing else is in it. The frame that it
// would replace is quoted as `recorded`, and the retake's as `logged`.
pub spec fn State.lists_swaps(
  self,
  list: [Difference],
  name: Tag,
  retake: RetakeNumber,
  first: Int,
  number: FrameNumber,
) -> Bool {
  logged = @frames.row((name, retake, number)) else return false
  replaced = @frame_in_use(name, number) else return false
  every difference: Difference {
    spec is_swap = continuity.setups_differ_by(replaced.setup, logged.setup, difference)
      and match difference {
        :set(change) => not @keeps_set(name, retake, first, number, change.logged)
        :puppet(change) =>
          not @keeps_puppet(name, retake, first, number, change.character, change.logged)
        else => false
      }

    continuity.times_listed(list, difference) == continuity.once_if(is_swap)
  }
}
