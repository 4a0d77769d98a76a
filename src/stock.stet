// The routes for the studio's puppets, sets and faces.
import error
import json { Json }
import time { Date }
import server/http { Request, Response, SignedIn }
import server/verbs { Verbs }
import ./access
import ./pages { Page, PageSize }
import ./reserving { can_reserve }
import ./schedule { Dates, has_item, Run }
import ./state { database, Item, Kind, State }
import ./tags { Tag }

pub fn add_routes(edit router: http.Router<Text>) {
  router.read("GET /items", list)
  router.write("POST /items", add)
  router.write("DELETE /items/:tag", remove)
  router.write("POST /items/:tag/retire", retire)
  router.write("POST /items/:tag/restore", restore)
}

data NewItem is Json { tag: Tag, kind: Kind, character: Tag? }
data ItemReply is Json { tag: Tag, kind: Kind, character: Tag?, is_retired: Bool }

fn reply_for(tag: Tag, item: Item) -> ItemReply {
  ItemReply { tag, kind: item.kind, character: item.character, is_retired: item.is_retired }
}

data Search is http.Query {
  kind: Kind?,
  character: Tag?,
  free_from: Date?,
  free_to: Date?,
  cursor: Text = "",
  limit: PageSize = 50,
}

fn Search.finds(self, item: Item) -> Bool {
  (@kind is none or @kind == item.kind) and (@character is none or @character == item.character)
}

fn Search.free_dates(self) -> Dates? {
  match (@free_from, @free_to) {
    (none, none) => none
    (some(first), some(last)) => {
      if last < first { fail error.bad_request("free_to can't be before free_from") }
      Dates { first, last }
    }
    else => fail error.bad_request("free_from and free_to have to be given together")
  }
}

fn list(_: SignedIn<Text>, request: Request, search: Search) -> Page<ItemReply> {
  free_dates = search.free_dates()
  database.read(request, state => {
    var free = free_dates.map(dates => FreeItems { dates })
    Page(state.items.all().page(search.cursor, search.limit, (tag, item) => {
      if not search.finds(item) { return none }
      if edit free is some(items) and not items.has(state, tag, search.limit) { return none }
      reply_for(tag, item)
    }))
  })
}

// Works out what's free a batch of the stock at a time, as a page reaches it. So a page doesn't go
// through the whole stock, or all that's reserved, or the schedule once for each item.
type FreeItems { dates: Dates, batch: Set<Tag> = Set(), free: Set<Tag> = Set() }

fn FreeItems.has(edit self, state: State, tag: Tag, page_size: PageSize) -> Bool {
  claim if (old self).is_up_to_date(state) {
    @is_up_to_date(state) and result == is_free(state, tag, old @dates)
  }

  claim @dates == old @dates

  if not @batch.has(tag) {
    // One batch usually fills a page. They grow, so a page that skips most items needs only a few.
    size = 2 * page_size + 4 * @batch.size
    @batch = Set.of(state.items.all().after(tag).limit(size).keys())
    @batch.add(tag)
    @free = free_among(state, @batch, @dates)
  }

  @free.has(tag)
}

spec fn FreeItems.is_up_to_date(self, state: State) -> Bool {
  every tag in @batch { @free.has(tag) == is_free(state, tag, @dates) }
}

// Returns those of these items that aren't retired, and that no shot has on any of these days.
fn free_among(state: State, tags: Set<Tag>, dates: Dates) -> Set<Tag> {
  claim every tag in tags { result.has(tag) == is_free(state, tag, dates) }

  schedule.untaken(state.shots, state.bookings, Run { dates, items: tags })
    .filter(tag => state.items.has(tag) and not state.is_retired(tag))
}

spec fn is_free(state: State, tag: Tag, dates: Dates) -> Bool {
  state.items.row(tag)?.is_retired == false and not any name: Tag, day: Date {
    dates.first <= day <= dates.last and has_item(state.shots, state.bookings, name, tag, day)
  }
}

// A new shot could reserve some items for some dates exactly when they're all free then.
pub proof fn free_items_can_be_reserved(state: State, name: Tag, wanted: Run) {
  claim if state.shots.row(name) is none {
    can_reserve(state, name, wanted, wanted.items)
      == every tag in wanted.items { is_free(state, tag, wanted.dates) }
  }
}

fn add(caller: SignedIn<Text>, request: Request, new: NewItem) -> Response {
  database.write(request, caller, (state, tx) => {
    access.permit(state, tx, :schedule)
    error.check(
      (new.kind is :set) == (new.character is none),
      "a puppet or a face needs a character, and a set has none",
    )

    if state.items.has(new.tag) { fail error.conflict("that tag is taken", code: "tag_taken") }
    item = Item { kind: new.kind, character: new.character }
    state.items.insert(new.tag, item)
    http.json_of(201, reply_for(new.tag, item))
  })
}

// This is how to correct an item that was entered wrongly, up until it's filmed.
fn remove(caller: SignedIn<Text>, request: Request, tag: Tag) -> Response {
  database.write(request, caller, (state, tx) => {
    access.permit(state, tx, :schedule)
    if not state.items.has(tag) { fail error.not_found() }
    if state.is_filmed(tag) {
      fail error.conflict("logged frames use it, so it has to stay", code: "item_filmed")
    }

    if state.is_reserved(tag) {
      fail error.conflict("release it from its shots first", code: "item_reserved")
    }

    state.items.remove(tag)
    http.empty(204)
  })
}

fn retire(caller: SignedIn<Text>, request: Request, tag: Tag) -> Response {
  set_retired(caller, request, tag, true)
}

fn restore(caller: SignedIn<Text>, request: Request, tag: Tag) -> Response {
  set_retired(caller, request, tag, false)
}

fn set_retired(caller: SignedIn<Text>, request: Request, tag: Tag, is_retired: Bool) -> Response {
  database.write(request, caller, (state, tx) => {
    access.permit(state, tx, :schedule)
    item = Item { ..error.found(state.items.get(tag)), is_retired }
    state.items.put(tag, item)
    http.json_of(200, reply_for(tag, item))
  })
}
