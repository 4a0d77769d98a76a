// The routes for logging a shot's frames.
import error
import json { Json }
import settings
import zone { Zone }
import server/http { Request, Response, SignedIn }
import server/verbs { Verbs }
import ./access
import ./continuity { Setup }
import ./film { Frame, FrameNumber }
import ./pages { Page, Wanted }
import ./refusals
import ./state { database, Item, State }
import ./tags { Tag }

pub fn add_routes(edit router: http.Router<Text>) {
  router.read("GET /shots/:name/frames", list)
  router.read("GET /shots/:name/frames/:number", show)
  router.write("POST /shots/:name/frames", log)
}

data FrameReply is Json { number: FrameNumber, setup: Setup, animator: Text, logged_at: Moment }

fn reply_for(number: FrameNumber, frame: Frame) -> FrameReply {
  FrameReply { number, setup: frame.setup, animator: frame.animator, logged_at: frame.logged_at }
}

fn list(_: SignedIn<Text>, request: Request, name: Tag, wanted: Wanted) -> Page<FrameReply> {
  database.read(request, state => {
    if not state.shots.has(name) { fail error.not_found() }
    rows = state.frames.all().under(name)
    Page(rows.page(wanted.cursor, wanted.limit, ((_, number), frame) => reply_for(number, frame)))
  })
}

fn show(_: SignedIn<Text>, request: Request, name: Tag, number: FrameNumber) -> FrameReply {
  database.read(request, state => reply_for(number, error.found(state.frames.get((name, number)))))
}

// The animator gives the number, so that a frame that's sent twice or skipped is noticed.
data NewFrame is Json { number: FrameNumber, setup: Setup }

fn log(caller: SignedIn<Text>, request: Request, name: Tag, new: NewFrame) -> Response {
  studio_zone = settings.Given<Zone>.get()
  database.write(request, caller, (state, tx) => {
    access.permit(state, tx, :log_frames)
    shot = state.active_shot(name)
    next = state.frames.count_under(name) + 1
    if new.number != next {
      fail error.conflict("the next frame is {next}", code: "wrong_frame")
    }

    day = studio_zone.to_local(tx.now).date
    if not shot.dates.has(day) {
      fail error.conflict("the shot isn't scheduled for today", code: "not_scheduled")
    }

    wrong = wrong_items(state, new.setup)
    if not wrong.is_empty() { return refusals.wrong_items(wrong) }

    unreserved = film.unreserved_items(shot, new.setup)
    if not unreserved.is_empty() { return refusals.not_reserved(unreserved) }

    frame = Frame { setup: new.setup, animator: tx.user_id, logged_at: tx.now, day }
    state.frames.insert((name, new.number), frame)
    http.json_of(201, reply_for(new.number, frame))
  })
}

// Returns the tags that aren't what the setup uses them as, such as an owl's face on a fox. This
// also keeps one item from being in two places in a frame.
fn wrong_items(state: State, setup: Setup) -> List<Tag> {
  var uses: List<(Tag, Item)> = [(setup.set, Item { kind: :set, character: none })]
  for character, figure in setup.characters {
    uses.push((figure.puppet, Item { kind: :puppet, character }))
    uses.push((figure.face, Item { kind: :face, character }))
  }

  uses.filter(((tag, item)) => state.items.get(tag) != item).map(((tag, _)) => tag)
}
