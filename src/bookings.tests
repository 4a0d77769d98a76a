import json
import tasks
import server/scenarios { Reply, TestClient, kill, start }
import ./scenes {
  add_shot, book, Crew, days, film_owl_and_fox, frame, hire, is_refused, listed, log_frames,
  nth_day, open_studio, refuses_items, span, with_server,
}

const bookings = "/shots/chase/bookings"
const frames = "/shots/chase/frames"
const retakes = "/shots/chase/retakes"

// Day 0 is today. "chase" is being filmed, and "nap" has its puppet and face next.
fn film_before_nap() -> Crew {
  crew = open_studio()
  expect add_shot(crew.cora, "chase", days(-3, 3), ["forest", "fox-1", "fox-smile"]).status() == 201
  expect add_shot(crew.cora, "nap", days(4, 20), ["barn", "fox-1", "fox-smile"]).status() == 201
  log_frames(crew.ani, frames, [frame(1), frame(2), frame(3)])
  crew
}

fn frowning(number: Int) -> Text { frame(number).replace("fox-smile", "fox-frown") }

fn shown(booking: Int, items: [Text], dates: Str) -> Text {
  `{"booking":` + "{booking}" + `,"items":` + json.encode(copy items) + `,"dates":` + dates + "}"
}

fn is_booked(reply: Reply, booking: Int, items: [Text], dates: Str) -> Bool {
  reply.status() == 201 and reply.body == shown(booking, items, dates)
}

fn clash(item: Str, shot: Str, dates: Str) -> Text {
  `{"item":"` + item + `","shot":"` + shot + `","dates":` + dates + "}"
}

fn has_clashes(reply: Reply, clashes: [Text]) -> Bool {
  is_refused(reply, 409, "already_reserved")
    and reply.int_at("clash_count") == clashes.size
    and reply.json_at("clashes") == "[{clashes.join(",")}]"
}

test "a coordinator books items, and the shot's own stay as they were" with scenarios {
  with_server(() => {
    Crew { cora, ani, sue } = film_before_nap()
    chase = copy ani.get("/shots/chase").body
    for other in [ani, sue] {
      expect is_refused(book(other, "chase", days(30, 31), ["fox-1"]), 403, "wrong_role")
    }

    expect book(cora, "chase", days(30, 31), []).status() == 400
    expect book(cora, "chase", days(31, 30), ["fox-1"]).status() == 400
    expect refuses_items(book(cora, "chase", days(30, 31), ["ghost"]), 422, "unknown_items", [
      "ghost",
    ])
    expect book(cora, "dream", days(30, 31), ["fox-1"]).status() == 404
    expect ani.get("/shots/dream/bookings").status() == 404

    booked = book(cora, "chase", days(30, 31), ["fox-smile", "fox-1", "fox-smile"])
    expect is_booked(booked, 1, ["fox-1", "fox-smile"], days(30, 31))
    expect ani.get(bookings).json_at("results") == "[{booked.body}]"
    expect ani.get("/shots/chase").body == chase
  })
}

test "a search of shots counts their bookings" with scenarios {
  with_server(() => {
    Crew { cora, ani, .. } = film_before_nap()
    _ = book(cora, "chase", days(30, 31), ["fox-smile", "fox-1"])
    _ = book(cora, "chase", days(40, 40), ["fox-frown"])
    expect listed(ani.get("/shots?item=fox-1&day={nth_day(0)}"), "name") == ["chase"]
    expect listed(ani.get("/shots?item=fox-1&day={nth_day(30)}"), "name") == ["chase"]
    expect listed(ani.get("/shots?item=fox-1&day={nth_day(10)}"), "name") == ["nap"]
    expect listed(ani.get("/shots?item=fox-1&day={nth_day(25)}"), "name").is_empty()
    expect listed(ani.get("/shots?day={nth_day(30)}"), "name") == ["chase"]
    expect listed(ani.get("/shots?item=forest&day={nth_day(30)}"), "name").is_empty()

    expect listed(ani.get("/shots?item=fox-1"), "name") == ["chase", "nap"]
    expect listed(ani.get("/shots?item=fox-frown"), "name") == ["chase"]
    for day in [0, 30] {
      expect listed(ani.get("/shots?item=fox-frown&day={nth_day(day)}"), "name").is_empty()
    }
  })
}

test "each shot numbers its own bookings, and lists them in order" with scenarios {
  with_server(() => {
    Crew { cora, ani, .. } = film_before_nap()
    _ = add_shot(cora, "chase-2", days(0, 0), [])
    for number in 1..=11 {
      expect book(cora, "chase", days(-number, 0), ["fox-frown"]).int_at("booking") == number
    }

    expect book(cora, "chase-2", days(0, 0), ["fox-2"]).int_at("booking") == 1
    page = ani.get("{bookings}?limit=9")
    for i in 0..9 { expect page.int_at("results.{i}.booking") == i + 1 }
    expect ani.get("{bookings}?cursor={page.text_at("next")}").json_at("results")
      == "[{shown(10, ["fox-frown"], days(-10, 0))},{shown(11, ["fox-frown"], days(-11, 0))}]"
  })
}

test "a clash names a shot once, with its earliest run that's in the way" with scenarios {
  with_server(() => {
    Crew { cora, .. } = film_before_nap()
    for dates in [days(32, 35), days(30, 33), days(30, 31)] {
      expect book(cora, "chase", dates, ["fox-1"]).status() == 201
    }

    expect has_clashes(add_shot(cora, "dream", days(20, 32), ["fox-1", "barn"]), [
      clash("fox-1", "chase", days(30, 31)),
      clash("barn", "nap", days(4, 20)),
      clash("fox-1", "nap", days(4, 20)),
    ])
    expect has_clashes(cora.put("/shots/nap/dates", days(34, 40)), [
      clash("fox-1", "chase", days(32, 35)),
    ])
    expect cora.put("/shots/nap/dates", days(36, 40)).status() == 200
  })
}

test "clashes are listed shot by shot, whether or not a shot has bookings" with scenarios {
  with_server(() => {
    Crew { cora, .. } = film_owl_and_fox(0)
    _ = add_shot(cora, "dawn", days(10, 10), ["barn", "fox-1"])
    _ = add_shot(cora, "dusk", days(12, 12), ["fox-1"])
    _ = book(cora, "dusk", days(11, 13), ["fox-1", "fox-smile"])
    expect has_clashes(add_shot(cora, "dream", days(10, 12), ["fox-1", "fox-smile", "barn"]), [
      clash("barn", "dawn", days(10, 10)),
      clash("fox-1", "dawn", days(10, 10)),
      clash("fox-1", "dusk", days(11, 13)),
      clash("fox-smile", "dusk", days(11, 13)),
    ])
  })
}

test "a removed booking frees its items, and its number isn't used again" with scenarios {
  with_server(() => {
    Crew { cora, ani, sue } = film_before_nap()
    _ = book(cora, "chase", days(30, 31), ["fox-1", "fox-smile"])
    for other in [ani, sue] {
      expect is_refused(other.delete("{bookings}/1"), 403, "wrong_role")
      expect is_refused(other.put("{bookings}/1/dates", days(40, 41)), 403, "wrong_role")
    }

    expect cora.delete("{bookings}/1").status() == 204
    expect add_shot(cora, "dream", days(30, 31), ["fox-1"]).status() == 201
    for path in ["{bookings}/1", "{bookings}/2", "{bookings}/0", "/shots/moon/bookings/1"] {
      expect cora.delete(path).status() == 404
      expect cora.put("{path}/dates", days(40, 41)).status() == 404
    }

    kill()
    start([])
    expect is_booked(
      book(cora, "chase", days(30, 31), ["fox-smile"]),
      2,
      ["fox-smile"],
      days(30, 31),
    )
    expect ani.get(bookings).json_at("results") == "[{shown(2, ["fox-smile"], days(30, 31))}]"
  })
}

test "a booking moves on its own, and ends when its shot is canceled" with scenarios {
  with_server(() => {
    Crew { cora, .. } = film_before_nap()
    with_nap = [clash("fox-1", "nap", days(4, 20))]
    expect has_clashes(book(cora, "chase", days(20, 21), ["fox-1"]), with_nap)
    expect is_booked(book(cora, "chase", days(21, 22), ["fox-1"]), 1, ["fox-1"], days(21, 22))
    expect has_clashes(cora.put("{bookings}/1/dates", days(3, 4)), with_nap)
    expect cora.get(bookings).json_at("results.0.dates") == days(21, 22)
    moved = cora.put("{bookings}/1/dates", days(2, 3))
    expect moved.status() == 200 and moved.body == shown(1, ["fox-1"], days(2, 3))

    expect cora.put("/shots/chase/dates", days(-9, -5)).status() == 200
    expect cora.delete("/shots/chase/items/fox-1").status() == 200
    expect cora.delete("/shots/chase/items/fox-1").status() == 404
    expect cora.get(bookings).json_at("results") == "[{moved.body}]"

    _ = book(cora, "nap", days(30, 30), ["fox-1"])
    expect cora.post("/shots/chase/cancel", "").status() == 200
    expect cora.get(bookings).json_at("results") == "[]"
    expect cora.get("/shots/nap/bookings").int_at("results.size") == 1
    expect is_refused(book(cora, "chase", days(2, 3), ["fox-1"]), 409, "shot_canceled")
    expect is_refused(cora.put("{bookings}/1/dates", days(2, 3)), 409, "shot_canceled")
    expect is_refused(cora.delete("{bookings}/1"), 409, "shot_canceled")
    expect add_shot(cora, "dream", days(2, 3), ["fox-1"]).status() == 201
  })
}

test "a frame needs each of its items today, from any mix of runs" with scenarios {
  with_server(() => {
    Crew { cora, ani, .. } = film_before_nap()
    _ = cora.put("/shots/chase/dates", days(-9, -5))
    _ = book(cora, "chase", days(1, 1), ["forest", "fox-1", "fox-frown"])
    _ = book(cora, "nap", days(0, 0), ["barn"])
    expect is_refused(ani.post(frames, frowning(4)), 409, "not_scheduled")

    _ = book(cora, "chase", days(0, 0), ["forest", "fox-frown"])
    expect refuses_items(ani.post(frames, frowning(4)), 409, "not_reserved", ["fox-1"])
    _ = book(cora, "chase", days(-1, 1), ["fox-1"])
    expect ani.post(frames, frowning(4)).status() == 201
    expect refuses_items(ani.post(frames, frame(5)), 409, "not_reserved", ["fox-smile"])
  })
}

fn book_retake(client: TestClient, retake: Int, day: Int) -> Reply {
  client.post("{retakes}/{retake}/book", `{"dates":` + days(day, day) + "}")
}

test "booking a retake takes the items of the frames that it would replace" with scenarios {
  with_server(() => {
    Crew { cora, ani, sue } = film_before_nap()
    _ = book(cora, "chase", days(0, 0), ["fox-frown"])
    expect ani.post(frames, frowning(4)).status() == 201
    _ = sue.post(retakes, span(3, 4))
    expect has_clashes(book_retake(cora, 1, 10), [
      clash("fox-1", "nap", days(4, 20)),
      clash("fox-smile", "nap", days(4, 20)),
    ])
    booked = book_retake(cora, 1, 30)
    expect is_booked(booked, 2, ["forest", "fox-1", "fox-frown", "fox-smile"], days(30, 30))

    for number in 3..=4 {
      expect ani.post("{retakes}/1/frames", frame(number)).status() == 201
    }

    expect sue.post("{retakes}/1/approve", "").status() == 200
    expect cora.get(bookings).json_at("results.1") == booked.body
    expect is_refused(book_retake(cora, 1, 30), 409, "retake_closed")

    // The new retake's own frame has the frown, which isn't in the one that it would replace.
    _ = sue.post(retakes, span(4, 4))
    expect ani.post("{retakes}/2/frames", frowning(4)).status() == 201
    expect is_booked(book_retake(cora, 2, 30), 3, ["forest", "fox-1", "fox-smile"], days(30, 30))
  })
}

test "only a coordinator books a retake, and only an open one whose items can be used"
    with scenarios {
  with_server(() => {
    Crew { cora, ani, sue } = film_before_nap()
    _ = sue.post(retakes, span(1, 1))
    for other in [ani, sue] {
      expect is_refused(book_retake(other, 1, 30), 403, "wrong_role")
    }

    expect book_retake(cora, 2, 30).status() == 404
    expect book_retake(cora, 1, 30).status() == 201

    _ = sue.post("{retakes}/1/restart", "")
    expect cora.get(bookings).int_at("results.size") == 1
    expect is_refused(book_retake(cora, 1, 30), 409, "retake_closed")
    _ = cora.post("/items/fox-smile/retire", "")
    expect refuses_items(book_retake(cora, 2, 30), 409, "item_retired", ["fox-smile"])

    _ = cora.post("/shots/chase/cancel", "")
    for retake in 1..=3 {
      expect is_refused(book_retake(cora, retake, 30), 409, "shot_canceled")
    }
  })
}

test "a booked item stays in the stock, and isn't booked again once it's retired" with scenarios {
  with_server(() => {
    Crew { cora, .. } = film_before_nap()
    _ = book(cora, "chase", days(30, 30), ["fox-2"])
    expect is_refused(cora.delete("/items/fox-2"), 409, "item_reserved")
    expect cora.post("/items/fox-2/retire", "").status() == 200
    for reply in [
      book(cora, "chase", days(40, 40), ["fox-2"]),
      cora.put("{bookings}/1/dates", days(31, 31)),
      cora.put("{bookings}/1/dates", days(30, 30)),
    ] {
      expect refuses_items(reply, 409, "item_retired", ["fox-2"])
    }

    expect is_refused(book(cora, "nap", days(30, 30), ["fox-2"]), 409, "already_reserved")
    expect is_refused(book(cora, "nap", days(30, 30), ["fox-2", "ghost"]), 422, "unknown_items")
    expect cora.put("/shots/chase/dates", days(-3, 2)).status() == 200
    expect cora.delete("{bookings}/1").status() == 204
    expect cora.delete("/items/fox-2").status() == 204
  })
}

test "a retired item of the shot's own doesn't stop it booking others" with scenarios {
  with_server(() => {
    Crew { cora, .. } = film_before_nap()
    _ = cora.post("/items/fox-1/retire", "")
    expect book(cora, "chase", days(0, 3), ["fox-2"]).status() == 201
    expect cora.put("{bookings}/1/dates", days(1, 3)).status() == 200
  })
}

fn free_on(first: Int, last: Int) -> Text {
  "/items?free_from={nth_day(first)}&free_to={nth_day(last)}"
}

fn free_foxes(client: TestClient, first: Int, last: Int) -> List<Text> {
  listed(client.get("{free_on(first, last)}&kind=puppet&character=fox"), "tag")
}

test "an item is free if it isn't retired, and no shot has it on any of the days" with scenarios {
  with_server(() => {
    Crew { cora, ani, .. } = film_before_nap()
    _ = book(cora, "chase", days(21, 21), ["fox-2"])
    expect free_foxes(ani, 10, 20) == ["fox-2"]
    expect free_foxes(ani, 20, 21).is_empty()
    expect free_foxes(ani, 21, 21) == ["fox-1"]
    expect free_foxes(ani, 22, 22) == ["fox-1", "fox-2"]
    _ = cora.post("/items/fox-1/retire", "")
    expect free_foxes(ani, 22, 22) == ["fox-2"]
    expect listed(ani.get(free_on(0, 0)), "tag")
      == ["barn", "fox-2", "fox-frown", "owl-1", "owl-blink"]

    page = ani.get("{free_on(0, 0)}&limit=2")
    expect listed(page, "tag") == ["barn", "fox-2"]
    expect listed(ani.get("{free_on(0, 0)}&cursor={page.text_at("next")}"), "tag")
      == ["fox-frown", "owl-1", "owl-blink"]

    day = nth_day(5)
    for query in [
      "free_from={day}",
      "free_to={day}",
      "free_from={day}&free_to=",
      "free_from=soon&free_to={day}",
    ] {
      expect ani.get("/items?{query}").status() == 400
    }

    expect ani.get(free_on(5, 4)).status() == 400
  })
}

test "of two bookings and two new shots at once, exactly one gets the item" with scenarios {
  with_server(() => {
    Crew { cora, .. } = film_before_nap()
    carl = hire("carl", "coordinator")
    replies = simulate(only: [], () => tasks.map_index(4, i => match i {
      0 => book(cora, "chase", days(50, 50), ["fox-frown"])
      1 => book(carl, "nap", days(50, 50), ["fox-frown"])
      2 => add_shot(cora, "dawn", days(50, 50), ["fox-frown"])
      else => add_shot(carl, "dusk", days(50, 50), ["fox-frown"])
    }))

    expect replies.count(reply => reply.status() == 201) == 1
    expect replies.count(reply => is_refused(reply, 409, "already_reserved")) == 3
  })
}
