// Items that have been taken out of use.
import tasks
import server/scenarios { kill, start }
import ./scenes {
  add_shot, Crew, days, film_still_chase, frame, hire, is_refused, refuses_items, span, with_server,
}

const frames = "/shots/chase/frames"

test "a retired puppet isn't booked, moved or filmed until it's restored" with scenarios {
  with_server(() => {
    Crew { cora, ani, sue } = film_still_chase()
    expect ani.post("/items/fox-1/retire", "").status() == 403
    for _ in 0..2 {
      retired = cora.post("/items/fox-1/retire", "")
      expect retired.status() == 200 and retired.json_at("is_retired") == "true"
    }

    expect cora.get("/shots/chase").contains("fox-1")
    expect refuses_items(ani.post(frames, frame(6)), 409, "item_retired", ["fox-1"])
    expect refuses_items(cora.put("/shots/chase/dates", days(1, 1)), 409, "item_retired", ["fox-1"])
    expect refuses_items(add_shot(cora, "sequel", days(366, 366), ["fox-1"]), 409, "item_retired", [
      "fox-1",
    ])

    expect ani.post(frames, frame(6).replace("fox-1", "fox-2")).status() == 201
    expect sue.post("/shots/chase/approve", span(1, 6)).status() == 204
    _ = cora.post("/items", `{"tag":"fox-grin","kind":"face","character":"fox"}`)
    expect cora.post("/shots/chase/items", `{"items":["fox-grin"]}`).status() == 200

    kill()
    start([])
    expect cora.get("/items?kind=puppet&character=fox").json_at("results.0.is_retired") == "true"
    expect refuses_items(ani.post(frames, frame(7)), 409, "item_retired", ["fox-1"])
    expect cora.post("/items/fox-1/restore", "").json_at("is_retired") == "false"
    expect ani.post(frames, frame(7)).status() == 201
  })
}

test "retiring and restoring change only the item, and can be repeated" with scenarios {
  with_server(() => {
    Crew { cora, ani, sue } = film_still_chase()
    before = ["/shots", frames].map(path => copy sue.get(path).body)
    for (verb, is_retired) in [("restore", "false"), ("retire", "true"), ("restore", "false")] {
      for other in [ani, sue] {
        expect is_refused(other.post("/items/forest/{verb}", ""), 403, "wrong_role")
      }

      expect cora.post("/items/moon/{verb}", "").status() == 404
      forest = `{"tag":"forest","kind":"set","is_retired":` + is_retired + "}"
      for _ in 0..2 { expect cora.post("/items/forest/{verb}", "").body == forest }
      expect sue.get("/items?kind=set").json_at("results")
        == `[{"tag":"barn","kind":"set","is_retired":false},` + forest + "]"
      expect ["/shots", frames].map(path => copy sue.get(path).body) == before
      expect is_refused(cora.post("/items", `{"tag":"forest","kind":"set"}`), 409, "tag_taken")
    }
  })
}

test "a new item isn't retired, and can't be sent as retired" with scenarios {
  with_server(() => {
    cora = hire("cora", "coordinator")
    expect cora.post("/items", `{"tag":"cave","kind":"set","is_retired":true}`).status() == 400
    expect cora.post("/items", `{"tag":"cave","kind":"set"}`).json_at("is_retired") == "false"
  })
}

test "a refusal lists each retired item that was asked for, and no other" with scenarios {
  with_server(() => {
    Crew { cora, ani, sue } = film_still_chase()
    for tag in ["forest", "fox-smile", "owl-1"] { _ = cora.post("/items/{tag}/retire", "") }
    expect refuses_items(ani.post(frames, frame(6)), 409, "item_retired", ["forest", "fox-smile"])
    _ = sue.post("/shots/chase/retakes", span(1, 1))
    expect refuses_items(ani.post("/shots/chase/retakes/1/frames", frame(1)), 409, "item_retired", [
      "forest", "fox-smile",
    ])

    // The shot already has these items and these dates.
    again = cora.post("/shots/chase/items", `{"items":["owl-1","barn","forest","owl-1"]}`)
    expect refuses_items(again, 409, "item_retired", ["forest", "owl-1"])
    expect refuses_items(cora.put("/shots/chase/dates", days(0, 0)), 409, "item_retired", [
      "forest", "fox-smile", "owl-1",
    ])
  })
}

test "every other refusal comes before that of a retired item" with scenarios {
  with_server(() => {
    Crew { cora, ani, .. } = film_still_chase()
    _ = add_shot(cora, "nap", days(1, 1), ["fox-1"])
    _ = cora.post("/items/fox-1/retire", "")
    expect is_refused(add_shot(cora, "nap", days(366, 366), ["fox-1"]), 409, "name_taken")
    expect is_refused(
      add_shot(cora, "dream", days(366, 366), ["fox-1", "moon"]),
      422,
      "unknown_items",
    )
    expect is_refused(add_shot(cora, "dream", days(0, 0), ["fox-1"]), 409, "already_reserved")
    expect is_refused(cora.put("/shots/chase/dates", days(0, 1)), 409, "already_reserved")

    expect is_refused(ani.post(frames, frame(7)), 409, "wrong_frame")
    expect is_refused(ani.post("/shots/nap/frames", frame(1)), 409, "not_scheduled")
    expect is_refused(ani.post(frames, frame(6).replace("forest", "owl-1")), 422, "wrong_items")
    _ = cora.delete("/shots/chase/items/forest")
    expect is_refused(ani.post(frames, frame(6)), 409, "not_reserved")
  })
}

test "a retired item can still be approved, released and removed as any other can" with scenarios {
  with_server(() => {
    Crew { cora, ani, sue } = film_still_chase()
    _ = sue.post("/shots/chase/retakes", span(1, 1))
    _ = ani.post("/shots/chase/retakes/1/frames", frame(1))
    for tag in ["fox-1", "fox-2"] { _ = cora.post("/items/{tag}/retire", "") }
    expect sue.post("/shots/chase/retakes/1/approve", "").status() == 200

    expect is_refused(cora.delete("/items/fox-2"), 409, "item_reserved")
    expect cora.delete("/shots/chase/items/fox-2").status() == 200
    expect cora.delete("/items/fox-2").status() == 204
    expect cora.post("/shots/chase/cancel", "").status() == 200
    expect is_refused(cora.delete("/items/fox-1"), 409, "item_filmed")
  })
}

test "an item that's retired as it's booked and filmed is used only if that's the reply"
    with scenarios {
  with_server(() => {
    Crew { cora, ani, .. } = film_still_chase()
    carl = hire("carl", "coordinator")
    replies = simulate(only: [], () => tasks.map_index(3, i => match i {
      0 => cora.post("/items/fox-1/retire", "")
      1 => add_shot(carl, "sequel", days(366, 366), ["fox-1"])
      else => ani.post(frames, frame(6))
    }))

    expect replies[0].status() == 200
    for (reply, path) in [(replies[1], "/shots/sequel"), (replies[2], "{frames}/6")] {
      is_saved = ani.get(path).status() == 200
      expect if is_saved {
        reply.status() == 201
      } else {
        refuses_items(reply, 409, "item_retired", ["fox-1"])
      }
    }
  })
}
