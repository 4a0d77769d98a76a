// The routes for shots, and for reserving their items.
import error
import json { Json }
import time { Date }
import server/http { Request, Response, SignedIn }
import server/verbs { Verbs }
import ./access
import ./pages { Page, PageSize }
import ./reserving { can_reserve, refusal_to_reserve }
import ./schedule { Bookings, Dates, Run, Shot }
import ./state { database, State }
import ./tags { Tag }

pub fn add_routes(edit router: http.Router<Text>) {
  router.read("GET /shots", list)
  router.read("GET /shots/:name", show)
  router.write("POST /shots", add)
  router.write("POST /shots/:name/items", reserve)
  router.write("DELETE /shots/:name/items/:item", release)
  router.write("PUT /shots/:name/dates", reschedule)
  router.write("POST /shots/:name/cancel", cancel)
}

data ShotReply is Json { name: Tag, dates: Dates, items: List<Tag>, is_canceled: Bool }

fn reply_for(name: Tag, shot: Shot) -> ShotReply {
  ShotReply {
    name,
    dates: shot.own.dates,
    items: shot.own.items.keys().sorted(),
    is_canceled: shot.is_canceled,
  }
}

data Search is http.Query { item: Tag?, day: Date?, cursor: Text = "", limit: PageSize = 50 }

// One run has to fit the whole search, so that an item and a day aren't taken from different ones.
fn Search.finds(self, name: Tag, shot: Shot, bookings: Bookings) -> Bool {
  claim if @day is some(day) {
    result
      == (shot.has_day(name, bookings, day)
        and if @item is some(item) { shot.has(name, bookings, item, day) })
  }

  claim if @day is none and @item is none { result }

  if @day is not none and shot.is_canceled { return false }
  @fits(shot.own) or bookings.all().under(name).any(row => row.read(booking => @fits(booking)))
}

fn Search.fits(self, run: Run) -> Bool {
  if @item is some(item) and not run.items.has(item) { return false }
  if @day is some(day) { run.dates.has(day) } else { true }
}

fn list(_: SignedIn<Text>, request: Request, search: Search) -> Page<ShotReply> {
  database.read(request, state => {
    Page(state.shots.all().page(search.cursor, search.limit, (name, shot) => {
      if search.finds(name, shot, state.bookings) { reply_for(name, shot) } else { none }
    }))
  })
}

fn show(_: SignedIn<Text>, request: Request, name: Tag) -> ShotReply {
  database.read(request, state => reply_for(name, error.found(state.shots.get(name))))
}

data NewShot is Json { name: Tag, dates: Dates, items: List<Tag> = [] }

fn add(caller: SignedIn<Text>, request: Request, new: NewShot) -> Response {
  database.write(request, caller, (state, tx) => {
    access.permit(state, tx, :schedule)
    if state.shots.has(new.name) {
      fail error.conflict("that name is taken", code: "name_taken")
    }

    shot = Shot { own: Run { dates: new.dates, items: Set.of(new.items) } }
    save(edit state, new.name, shot, shot.own.items, 201)
  })
}

data MoreItems is Json { items: List<Tag> }

fn reserve(caller: SignedIn<Text>, request: Request, name: Tag, more: MoreItems) -> Response {
  database.write(request, caller, (state, tx) => {
    access.permit(state, tx, :schedule)
    var shot = state.active_shot(name)
    shot.own.items.extend(more.items)
    save(edit state, name, shot, Set.of(more.items), 200)
  })
}

fn release(caller: SignedIn<Text>, request: Request, name: Tag, item: Tag) -> Response {
  database.write(request, caller, (state, tx) => {
    access.permit(state, tx, :schedule)
    var shot = state.active_shot(name)
    if not shot.own.items.swap_remove(item) {
      fail error.not_found("the shot doesn't have that item")
    }

    save(edit state, name, shot, Set(), 200)
  })
}

fn reschedule(caller: SignedIn<Text>, request: Request, name: Tag, dates: Dates) -> Response {
  database.write(request, caller, (state, tx) => {
    access.permit(state, tx, :schedule)
    var shot = state.active_shot(name)
    shot.own.dates = dates
    save(edit state, name, shot, shot.own.items, 200)
  })
}

fn cancel(caller: SignedIn<Text>, request: Request, name: Tag) -> Response {
  database.write(request, caller, (state, tx) => {
    access.permit(state, tx, :schedule)
    shot = state.active_shot(name)
    canceled = Shot { ..shot, own: Run { dates: shot.own.dates, items: Set() }, is_canceled: true }
    _ = state.bookings.remove_range(:under(name))
    save(edit state, name, canceled, Set(), 200)
  })
}

// Saves the shot if it can have all of its items for all of its dates, and otherwise says why not.
// None of `asked_for` may be retired, but the shot can keep other items that are.
// Changes run one at a time, so nobody can take an item between the test and the save.
fn save(
  edit state: State,
  name: Tag,
  shot: Shot,
  asked_for: Set<Tag>,
  status: http.Success,
) -> Response {
  // The rules on the data would allow a server that refused everything, or saved something else.
  claim succeeds
  claim if can_reserve(old state, name, shot.own, asked_for) {
    result.status == status
      and identical(state.shots.row(name), some(shot))
      and state.shots.differs_only_at((old state).shots, name)
  } else {
    result.status is 409 | 422 and identical(state, old state)
  }

  if refusal_to_reserve(state, name, shot.own, asked_for) is some(refusal) { return refusal }
  state.shots.put(name, shot)
  http.json_of(status, reply_for(name, shot))
}
