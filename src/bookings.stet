// The routes for bookings, which give a shot some items for days of their own.
import error
import json { Json }
import server/http { Request, Response, SignedIn }
import server/verbs { Verbs }
import ./access
import ./film { FrameNumber, RetakeNumber, Span }
import ./pages { Page, Wanted }
import ./reserving { can_reserve, refusal_to_reserve }
import ./schedule { BookingNumber, Dates, Run, Shot }
import ./state { database, State }
import ./tags { Tag }

pub fn add_routes(edit router: http.Router<Text>) {
  router.read("GET /shots/:name/bookings", list)
  router.write("POST /shots/:name/bookings", add)
  router.write("POST /shots/:name/retakes/:retake/book", add_for_retake)
  router.write("PUT /shots/:name/bookings/:booking/dates", reschedule)
  router.write("DELETE /shots/:name/bookings/:booking", remove)
}

data BookingReply is Json { booking: BookingNumber, items: List<Tag>, dates: Dates }

fn reply_for(booking: BookingNumber, run: Run) -> BookingReply {
  BookingReply { booking, items: run.items.keys().sorted(), dates: run.dates }
}

fn list(_: SignedIn<Text>, request: Request, name: Tag, wanted: Wanted) -> Page<BookingReply> {
  database.read(request, state => {
    if not state.shots.has(name) { fail error.not_found() }
    rows = state.bookings.all().under(name)
    Page(rows.page(wanted.cursor, wanted.limit, ((_, booking), run) => reply_for(booking, run)))
  })
}

type SomeItems = List<Tag> where not it.is_empty(), "needs at least one item"

data NewBooking is Json { items: SomeItems, dates: Dates }

fn add(caller: SignedIn<Text>, request: Request, name: Tag, new: NewBooking) -> Response {
  database.write(request, caller, (state, tx) => {
    access.permit(state, tx, :schedule)
    add_booking(edit state, name, Run { dates: new.dates, items: Set.of(new.items) })
  })
}

data RetakeBooking is Json { dates: Dates }

fn add_for_retake(
  caller: SignedIn<Text>,
  request: Request,
  name: Tag,
  retake: RetakeNumber,
  new: RetakeBooking,
) -> Response {
  database.write(request, caller, (state, tx) => {
    access.permit(state, tx, :schedule)
    items = items_in_use(state, name, state.span_of_open_retake(name, retake))
    add_booking(edit state, name, Run { dates: new.dates, items })
  })
}

// Returns every item in these frames, as the shot now stands. `get` would copy thousands of setups.
fn items_in_use(state: State, name: Tag, span: Span) -> Set<Tag> {
  claim every item: Tag {
    result.has(item) == any number: FrameNumber {
      span.first <= number <= span.last
        and state.frame_in_use(name, number) is some(frame)
        and frame.shows(item)
    }
  }

  var found = Set<Tag>()
  for number in span.first..span.last + 1 {
    key = (name, state.take_in_use(name, number), number)
    state.frames.read(key, frame => frame.add_items_to(edit found))
      else panic("a retake is only opened on frames that have been logged")
  }

  found
}

fn add_booking(edit state: State, name: Tag, run: Run) -> Response {
  // The rules on the data would allow a server that refused everything, or saved something else.
  claim if (old state).shots.row(name) is some(shot) and not shot.is_canceled {
    succeeds
      and if can_reserve(old state, name, run, run.items) {
        result.status == 201
          and BookingNumber.of(shot.bookings_made + 1) is some(booking)
          and identical(state.bookings.row((name, booking)), some(run))
          and state.bookings.differs_only_at((old state).bookings, (name, booking))
          and identical(state.shots.row(name), some(Shot { ..shot, bookings_made: booking }))
          and state.shots.differs_only_at((old state).shots, name)
      } else {
        result.status is 409 | 422 and identical(state, old state)
      }
  }

  shot = state.active_shot(name)
  if refusal_to_reserve(state, name, run, run.items) is some(refusal) { return refusal }
  booking = shot.bookings_made + 1
  state.shots.put(name, Shot { ..shot, bookings_made: booking })
  state.bookings.insert((name, booking), run)
  http.json_of(201, reply_for(booking, run))
}

fn reschedule(
  caller: SignedIn<Text>,
  request: Request,
  name: Tag,
  booking: BookingNumber,
  dates: Dates,
) -> Response {
  database.write(request, caller, (state, tx) => {
    access.permit(state, tx, :schedule)
    _ = state.active_shot(name)
    move_booking(edit state, name, booking, dates)
  })
}

fn move_booking(edit state: State, name: Tag, booking: BookingNumber, dates: Dates) -> Response {
  claim if (old state).bookings.row((name, booking)) is some(was) {
    spec moved = Run { dates, items: was.items }
    succeeds
      and if can_reserve(old state, name, moved, was.items) {
        result.status == 200 and identical(state.bookings.row((name, booking)), some(moved))
      } else {
        result.status is 409 | 422 and identical(state, old state)
      }
  }

  run = Run { ..error.found(state.bookings.get((name, booking))), dates }
  if refusal_to_reserve(state, name, run, run.items) is some(refusal) { return refusal }
  state.bookings.put((name, booking), run)
  http.json_of(200, reply_for(booking, run))
}

fn remove(caller: SignedIn<Text>, request: Request, name: Tag, booking: BookingNumber) -> Response {
  database.write(request, caller, (state, tx) => {
    access.permit(state, tx, :schedule)
    _ = state.active_shot(name)
    if not state.bookings.has((name, booking)) { fail error.not_found() }
    state.bookings.remove((name, booking))
    http.empty(204)
  })
}
