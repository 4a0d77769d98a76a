// A request that breaks a limit is told which, so that whoever sent it knows what to change.
import server/scenarios { Reply }
import ./scenes {
  add_shot, admin, book, Crew, days, film_chase, frame, is_refused, nth_day, span, with_server,
}

fn expect_told(reply: Reply, words: Str) {
  expect is_refused(reply, 400, "bad_request")
  expect reply.text_at("message").contains(words)
}

// What's wrong with a span of frames, if anything is.
fn fault_in(first: Int, last: Int, is_hold: Bool) -> Text? {
  if not (1 <= first <= 10_000 and 1 <= last <= 10_000) { return "must be 1 to 10000" }
  if last < first { return "can't end before it begins" }
  if is_hold and last - first + 1 > 240 { "more than 240 frames" } else { none }
}

test "each route that takes a span of frames says what's wrong with one, at every edge"
    with scenarios {
  with_server(() => {
    Crew { ani, sue, .. } = film_chase(1)
    edges = [0, 1, 2, 240, 241, 242, 9_760, 9_761, 10_000, 10_001]
    for (client, route) in [
      (ani, "hold"),
      (ani, "retakes/1/hold"),
      (sue, "retakes"),
      (sue, "approve"),
    ] {
      for first in edges {
        for last in edges {
          reply = client.post("/shots/chase/{route}", span(first, last))
          match fault_in(first, last, route.ends_with("hold")) {
            some(words) => expect_told(reply, words)
            none => expect reply.status() != 400
          }
        }
      }
    }
  })
}

test "each of the other limits on a request is named in its refusal" with scenarios {
  with_server(() => {
    Crew { cora, ani, .. } = film_chase(0)
    tag = "must be 1 to 40 lower-case letters"
    for (right, wrong, words) in [
      (`"number":1`, `"number":10001`, "must be 1 to 10000"),
      ("90.00", "360.01", "must be -360 to 360"),
      ("-45.00", "-360.01", "must be -360 to 360"),
      ("100.00", "100000.01", "must be -100000 to 100000"),
      ("100.00", "100.001", "at most 2 digits after the point"),
      (`"head":0.00,"tail":-45.00`, "", "needs at least one joint"),
      ("forest", "Forest", tag),
      ("tail", "Tail", tag),
    ] {
      expect_told(ani.post("/shots/chase/frames", frame(1).replace(right, wrong)), words)
    }

    backward = "can't end before they begin"
    for (reply, words) in [
      (add_shot(cora, "nap", days(1, 0), []), backward),
      (cora.put("/shots/chase/dates", days(1, 0)), backward),
      (book(cora, "chase", days(1, 0), ["barn"]), backward),
      (cora.put("/shots/chase/bookings/1/dates", days(1, 0)), backward),
      (cora.post("/shots/chase/retakes/1/book", `{"dates":` + days(1, 0) + "}"), backward),
      (book(cora, "chase", days(0, 0), []), "needs at least one item"),
      (add_shot(cora, "Nap", days(0, 0), []), tag),
      (cora.post("/shots/chase/items", `{"items":["Barn"]}`), tag),
      (cora.post("/items", `{"tag":"Cave","kind":"set"}`), tag),
      (cora.post("/items", `{"tag":"fox-3","kind":"puppet"}`), "needs a character"),
      (admin().post("/people", `{"name":"Sam","role":"animator"}`), tag),
      (ani.get("/items?limit=201"), "must be 1 to 200"),
      (ani.get("/items?free_from={nth_day(1)}&free_to={nth_day(0)}"), "can't be before free_from"),
    ] {
      expect_told(reply, words)
    }
  })
}
