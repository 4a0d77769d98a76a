// The stored data, and the rules that every change to it has to follow.
part rules, invariants, judging

import error
import json { Json }
import time { Date }
import server/saved_state { Tx }
import server/store
import ./continuity {
  Change, Difference, once_if, SetChange, Setup, setups_differ_by, times_listed,
}
import ./film { Approvals, Frame, FrameNumber, original, Retake, RetakeNumber, Span, TakeNumber }
import ./schedule {
  BookingKey, BookingNumber, Bookings, Dates, has_item, has_no_double_booking, has_no_stray_booking,
  Run, Shot, Shots,
}
import ./tags { Tag }

// The admin isn't stored. This id isn't a Tag, so no person can have it.
pub const admin_id: Literal = "ADMIN"

pub type Role = coordinator | animator | supervisor
pub Role is Json

pub data Person { role: Role, token_hash: Text? }

pub data PersonIndexes { token_hash: store.Index<Text> }

pub PersonIndexes is store.Indexes<Tag, Person> {
  fn add_keys(edit self, _name: Tag, person: Person) {
    if person.token_hash is some(hash) { @token_hash.add_unique(hash) }
  }
}

pub type Kind = puppet | set | face
pub Kind is Json

// One physical object. Look-alike puppets are separate items of the same character.
pub data Item { kind: Kind, character: Tag?, is_retired: Bool = false }
  where (kind is :set) == (character is none)

// Retiring an item, or restoring it, doesn't make it another object.
fn Item.is_same_object(self, other: Item?) -> Bool {
  other is some(item) and Item { ..item, is_retired: @is_retired } == self
}

pub type FrameKey = (Tag, TakeNumber, FrameNumber)

pub data FrameIndexes { item: store.Index<Tag> }

pub FrameIndexes is store.Indexes<FrameKey, Frame> {
  fn add_keys(edit self, _key: FrameKey, frame: Frame) {
    claim every tag: Tag { @item.has(tag) == ((old @item).has(tag) or frame.shows(tag)) }

    for tag in frame.items() { @item.add(tag) }
  }
}

pub type State {
  pub people: store.Table<Tag, Person, store.InMemory, PersonIndexes> = store.Table(),
  pub items: store.Table<Tag, Item> = store.Table(),
  pub shots: Shots = store.Table(),
  pub bookings: Bookings = store.Table(),
  pub frames: store.Table<FrameKey, Frame, store.InMemory, FrameIndexes> = store.Table(),
  pub retakes: store.Table<(Tag, RetakeNumber), Retake> = store.Table(),
  pub approvals: Approvals = store.Table(),
}

pub State is store.Tables

spec fn State.has_sound_schedule(self) -> Bool {
  has_no_double_booking(@shots, @bookings) and has_no_stray_booking(@shots, @bookings)
}

pub proof fn new_studio_has_no_double_booking() { claim State {}.has_sound_schedule() }

pub const database = saved_state.Database<State>.new()

pub fn State.role_of(self, user_id: Str) -> Role? {
  // The rules and the routes both call this, so the rules wouldn't notice a mistake in it.
  claim if result is some(role) {
    Tag.of(user_id) is some(name) and @people.row(name)?.role == role
  }

  @people.get(try Tag.of(user_id))?.role
}

pub fn State.is_reserved(self, tag: Tag) -> Bool {
  claim result
    == ((any name: Tag { @shots.row(name) is some(shot) and shot.own.items.has(tag) })
      or any key: BookingKey {
        @bookings.row(key) is some(booking) and booking.items.has(tag)
      })

  @shots.all().any(row => row.read(shot => shot.own.items.has(tag)))
    or @bookings.all().any(row => row.read(booking => booking.items.has(tag)))
}

// There's such a shot, and it isn't canceled.
// `get` would copy the shot's items, for each of the thousands of frames that are approved at once.
fn State.is_active(self, name: Tag) -> Bool {
  @shots.read(name, shot => not shot.is_canceled) else false
}

// The shot isn't canceled, and the day is in its own dates or in those of one of its bookings.
pub fn State.is_scheduled(self, name: Tag, day: Date) -> Bool {
  claim result == (@shots.row(name) is some(shot) and shot.has_day(name, @bookings, day))

  @is_active(name)
    and ((@shots.read(name, shot => shot.own.dates.has(day)) else false)
      or @bookings.all().under(name).any(row => row.read(booking => booking.dates.has(day))))
}

// Returns the frame's items that the shot doesn't have on the frame's day, in the frame's order.
pub fn State.unreserved_items(self, name: Tag, frame: Frame) -> List<Tag> {
  claim result.is_empty() == every item: Tag {
    if frame.shows(item) { has_item(@shots, @bookings, name, item, frame.day) }
  }

  needed = frame.items()
  var missing = copy needed
  day = Dates { first: frame.day, last: frame.day }
  _ = @shots.read(name, shot => schedule.remove_taken(edit missing, name, shot, @bookings, day))

  // Removing items from `missing` has shuffled the rest, so this puts them back in order.
  needed.intersection(missing).keys()
}

// Frames of every take count, even those that were replaced or canceled.
pub fn State.is_filmed(self, tag: Tag) -> Bool {
  claim result == any key: FrameKey { @frames.row(key) is some(frame) and frame.shows(tag) }

  @frames.count_by(it => it.item, tag) > 0
}

pub fn State.is_retired(self, tag: Tag) -> Bool {
  @items.read(tag, item => item.is_retired) else false
}

// Returns those of these items that are retired, sorted by tag.
pub fn State.retired_among(self, tags: Set<Tag>) -> List<Tag> {
  claim result.is_empty() == every tag in tags { @items.row(tag)?.is_retired != true }

  tags.filter(tag => @is_retired(tag)).keys().sorted()
}

// Returns the tags that aren't what the setup uses them as, such as an owl's face on a fox. This
// also keeps one item from being in two places in a frame.
pub fn State.wrong_items(self, setup: Setup) -> List<Tag> {
  claim result.is_empty()
    == (@stocks(setup.set, :set, none) and every character, figure in setup.characters {
      @stocks(figure.puppet, :puppet, character) and @stocks(figure.face, :face, character)
    })

  var uses: List<(Tag, Item)> = [(setup.set, Item { kind: :set, character: none })]
  for character, figure in setup.characters {
    uses.push((figure.puppet, Item { kind: :puppet, character }))
    uses.push((figure.face, Item { kind: :face, character }))
  }

  uses.filter(((tag, item)) => not item.is_same_object(@items.get(tag))).map(((tag, _)) => tag)
}

spec fn State.stocks(self, tag: Tag, kind: Kind, character: Tag?) -> Bool {
  @items.row(tag) is some(item) and item.kind == kind and item.character == character
}

// Fails unless there's such a shot, and it hasn't been canceled.
pub fn State.active_shot(self, name: Tag) -> Shot {
  shot = error.found(@shots.get(name))
  if shot.is_canceled {
    fail error.conflict("the shot has been canceled", code: "shot_canceled")
  }

  shot
}

// The take that this frame of the shot comes from, now that any approved retakes are cut in.
pub fn State.take_in_use(self, name: Tag, number: FrameNumber) -> TakeNumber {
  @approvals.get((name, number))?.take_number else original
}

// The same for claims, which would share a mistake in `take_in_use` if they called it.
pub spec fn State.frame_in_use(self, name: Tag, number: FrameNumber) -> Frame? {
  match @approvals.row((name, number)) {
    some(approval) => @frames.row((name, approval.take_number, number))
    none => @frames.row((name, original, number))
  }
}

// The take whose version of this frame a retake has to match, if it begins there.
pub fn State.recorded_take(self, name: Tag, number: FrameNumber) -> TakeNumber {
  claim @is_recorded_take(name, result, number)

  for row in @retakes.all().under(name).reversed() {
    Retake { span, status } = row.value()
    if status is :approved and span.first < number <= span.last { return row.key().1 }
  }

  original
}

// The originals set a frame's continuity, and so does an approved retake that began before it.
spec fn State.sets_continuity(
  self,
  name: Tag,
  take_number: TakeNumber,
  number: FrameNumber,
) -> Bool {
  retake = RetakeNumber.of(take_number) else return true
  @retakes.row((name, retake)) is some(Retake { span, status: :approved })
    and span.first < number <= span.last
}

// This is the newest take to have set the frame's continuity.
pub spec fn State.is_recorded_take(
  self,
  name: Tag,
  take_number: TakeNumber,
  number: FrameNumber,
) -> Bool {
  @sets_continuity(name, take_number, number) and every newer: RetakeNumber {
    if newer > take_number { not @sets_continuity(name, newer, number) }
  }
}

// Returns the first of these frames that the take doesn't have.
fn State.first_unlogged(self, name: Tag, take_number: TakeNumber, span: Span) -> FrameNumber? {
  claim match result {
    some(number) => span.has(number) and @frames.row((name, take_number, number)) is none
    none => @has_logged(name, take_number, span)
  }

  for number in span.first..span.last + 1 {
    if not @frames.has((name, take_number, number)) { return number }
  }

  none
}

pub spec fn State.has_logged(self, name: Tag, take_number: TakeNumber, span: Span) -> Bool {
  every number: FrameNumber {
    if span.first <= number <= span.last { @frames.row((name, take_number, number)) is not none }
  }
}

pub fn State.require_logged(self, name: Tag, take_number: TakeNumber, span: Span) {
  claim succeeds == @has_logged(name, take_number, span)

  if @first_unlogged(name, take_number, span) is some(number) {
    fail error.conflict("frame {number} hasn't been logged", code: "not_logged")
  }
}

// Returns the shot's open retakes that have any of these frames, oldest first.
fn State.open_retakes_on(self, name: Tag, span: Span) -> List<RetakeNumber> {
  claim every retake: RetakeNumber {
    result.has(retake)
      == (@open_span(name, retake) is some(open)
        and max(open.first, span.first) <= min(open.last, span.last))
  }

  var found = List<RetakeNumber>()
  for row in @retakes.all().under(name) {
    invariant every retake: RetakeNumber {
      found.has(retake)
        == (_rest.rows_left().get((name, retake)) is none
          and @open_span(name, retake) is some(open)
          and open.overlaps(span))
    }

    retake = row.value()
    if retake.status is :open and retake.span.overlaps(span) { found.push(row.key().1) }
  }

  found
}

// No two open retakes share a frame, so the frame that a retake has to match can't be replaced
// while it's being filmed.
pub fn State.require_no_open_retake(self, name: Tag, span: Span) {
  if @open_retakes_on(name, span).first() is some(retake) {
    fail error.conflict("retake {retake} is open on some of those frames", code: "retake_open")
  }
}

pub fn State.span_of_open_retake(self, name: Tag, retake: RetakeNumber) -> Span {
  _ = @active_shot(name)
  Retake { span, status } = error.found(@retakes.get((name, retake)))
  if status is not :open {
    fail error.conflict("the retake has been {status}", code: "retake_closed")
  }

  span
}

pub State is saved_state.Stored {
  // A token can be revoked while a request that used it waits for its turn.
  fn check_caller(self, user: saved_state.AppUser, _now: Moment) {
    hash = user.key_hash else return
    if @people.find(it => it.token_hash, hash) is none {
      fail error.new(401, code: "token_revoked")
    }
  }

  // This runs after every change, whichever route made it. If a rule is broken, nothing is saved.
  fn rules(before: State, after: State, edit tx: Tx) {
    // A new table won't compile until it's listed here.
    State { people: _, items: _, shots: _, bookings: _, frames: _, retakes: _, approvals: _ } =
      after
    user_id = copy tx.user_id

    enforce_people_rules(before, after, user_id, edit tx)
    enforce_schedule_rules(before, after, user_id, edit tx)
    enforce_logging_rules(before, after, user_id, edit tx)
    enforce_retake_rules(before, after, user_id, edit tx)
    enforce_frame_order_rules(before, after, edit tx)
    enforce_shot_ending_rules(before, after, edit tx)

    // These never run, and invariants.stet says what they mean. They have to be here, since the
    // groups' proofs are only passed on to the routes by a function that has some of its own.
    if not tx.skips_proof {
      proved require if before.is_valid() { after.is_valid() }
      proved require if before.is_valid() { frames_being_retaken_stay(before, after) }
      proved require if before.is_valid() { frames_change_only_to_what_was_kept(before, after) }
      proved require if before.is_valid() { changes_follow_the_frame_before(before, after) }
      proved require if before.is_valid() { retakes_never_creep(before, after) }
      proved require if before.is_valid() { later_frames_become_the_record(before, after) }
      proved require new_frames_show_only_their_shots_items(before, after)
      proved require filmed_tags_keep_their_objects(before, after)
      proved require if has_no_stray_booking(before.shots, before.bookings) {
        retired_items_get_no_new_use(before, after)
      }
    }
  }
}
