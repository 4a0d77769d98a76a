// The routes for logging and approving a shot's frames.
import error
import json { Json }
import settings
import zone { Zone }
import server/http { Request, Response, SignedIn }
import server/verbs { Verbs }
import ./access
import ./continuity { Setup }
import ./film { Approval, Frame, FrameNumber, Span }
import ./pages { Page, Wanted }
import ./refusals
import ./state { database, Item, State }
import ./tags { Tag }

pub fn add_routes(edit router: http.Router<Text>) {
  router.read("GET /shots/:name/frames", list)
  router.read("GET /shots/:name/frames/:number", show)
  router.write("POST /shots/:name/frames", log)
  router.write("POST /shots/:name/approve", approve)
}

data FrameReply is Json {
  number: FrameNumber,
  setup: Setup,
  animator: Text,
  logged_at: Moment,
  approved_by: Text?,
  approved_at: Moment?,
}

fn reply_for(state: State, name: Tag, number: FrameNumber) -> FrameReply {
  Frame { setup, animator, logged_at, .. } = error.found(state.frames.get((name, number)))
  approval = state.approvals.get((name, number))
  FrameReply {
    number,
    setup,
    animator,
    logged_at,
    approved_by: approval?.supervisor,
    approved_at: approval?.approved_at,
  }
}

fn list(_: SignedIn<Text>, request: Request, name: Tag, wanted: Wanted) -> Page<FrameReply> {
  database.read(request, state => {
    if not state.shots.has(name) { fail error.not_found() }
    rows = state.frames.all().under(name)
    Page(rows.page(wanted.cursor, wanted.limit, ((_, number), _) => reply_for(state, name, number)))
  })
}

fn show(_: SignedIn<Text>, request: Request, name: Tag, number: FrameNumber) -> FrameReply {
  database.read(request, state => reply_for(state, name, number))
}

// The animator gives the number, so that a frame that's sent twice or skipped is noticed.
data NewFrame is Json { number: FrameNumber, setup: Setup }

fn log(caller: SignedIn<Text>, request: Request, name: Tag, new: NewFrame) -> Response {
  studio_zone = settings.Given<Zone>.get()
  database.write(request, caller, (state, tx) => {
    access.permit(state, tx, :log_frames)
    shot = state.active_shot(name)
    next = state.frames.count_under(name) + 1
    if new.number != next {
      fail error.conflict("the next frame is {next}", code: "wrong_frame")
    }

    day = studio_zone.to_local(tx.now).date
    if not shot.dates.has(day) {
      fail error.conflict("the shot isn't scheduled for today", code: "not_scheduled")
    }

    wrong = wrong_items(state, new.setup)
    if not wrong.is_empty() { return refusals.wrong_items(wrong) }

    unreserved = film.unreserved_items(shot, new.setup)
    if not unreserved.is_empty() { return refusals.not_reserved(unreserved) }

    frame = Frame { setup: new.setup, animator: tx.user_id, logged_at: tx.now, day }
    state.frames.insert((name, new.number), frame)
    http.json_of(201, reply_for(state, name, new.number))
  })
}

// Returns the tags that aren't what the setup uses them as, such as an owl's face on a fox. This
// also keeps one item from being in two places in a frame.
fn wrong_items(state: State, setup: Setup) -> List<Tag> {
  var uses: List<(Tag, Item)> = [(setup.set, Item { kind: :set, character: none })]
  for character, figure in setup.characters {
    uses.push((figure.puppet, Item { kind: :puppet, character }))
    uses.push((figure.face, Item { kind: :face, character }))
  }

  uses.filter(((tag, item)) => state.items.get(tag) != item).map(((tag, _)) => tag)
}

fn approve(caller: SignedIn<Text>, request: Request, name: Tag, span: Span) -> Response {
  database.write(request, caller, (state, tx) => {
    access.permit(state, tx, :approve)
    _ = state.active_shot(name)
    state.require_logged(name, span)
    film.approve(edit state.approvals, name, span, Approval {
      supervisor: tx.user_id,
      approved_at: tx.now,
    })

    http.empty(204)
  })
}
