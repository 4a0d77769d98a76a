// The route for approving a shot's original frames. retakes.stet has the one for a retake.
import server/http { Request, Response, SignedIn }
import server/verbs { Verbs }
import ./access
import ./film { Approval, original, Span }
import ./state { database }
import ./tags { Tag }

pub fn add_routes(edit router: http.Router<Text>) {
  router.write("POST /shots/:name/approve", approve)
}

fn approve(caller: SignedIn<Text>, request: Request, name: Tag, span: Span) -> Response {
  database.write(request, caller, (state, tx) => {
    access.permit(state, tx, :approve)
    _ = state.active_shot(name)
    state.require_logged(name, original, span)
    state.require_no_open_retake(name, span)
    film.approve(edit state.approvals, name, span, Approval {
      take_number: original,
      supervisor: tx.user_id,
      approved_at: tx.now,
    })

    http.empty(204)
  })
}
