import tasks
import server/scenarios
import ./scenes {
  add_shot, Crew, days, film_owl_and_fox, hire, is_refused, listed, nth_day, open_studio,
  refuses_items, with_server,
}

test "an item can't be in two shots on one day, and the refusal says who has it" with scenarios {
  with_server(() => {
    Crew { cora, .. } = open_studio()
    expect add_shot(cora, "chase", days(2, 4), ["fox-1", "forest"]).status() == 201

    for dates in [days(0, 2), days(4, 8), days(3, 3), days(0, 8)] {
      refusal = add_shot(cora, "nap", dates, ["barn", "fox-1"])
      expect is_refused(refusal, 409, "already_reserved")
      expect refusal.json_at("clashes")
        == `[{"item":"fox-1","shot":"chase","dates":` + days(2, 4) + "}]"
    }

    expect cora.get("/shots/nap").status() == 404
    expect add_shot(cora, "before", days(0, 1), ["fox-1"]).status() == 201
    expect add_shot(cora, "after", days(5, 5), ["fox-1"]).status() == 201
    expect add_shot(cora, "nap", days(2, 4), ["fox-2", "barn"]).status() == 201
    expect cora.get("/shots?item=fox-1").int_at("results.size") == 3
    found = cora.get("/shots?item=fox-1&day={nth_day(4)}")
    expect found.int_at("results.size") == 1 and found.text_at("results.0.name") == "chase"
  })
}

test "a refusal counts only the items that clash" with scenarios {
  with_server(() => {
    Crew { cora, .. } = open_studio()
    _ = add_shot(cora, "chase", days(0, 0), ["forest", "fox-1", "fox-smile"])
    refusal = add_shot(cora, "nap", days(0, 0), ["forest", "barn"])
    expect is_refused(refusal, 409, "already_reserved")
    expect refusal.json_at("clashes")
      == `[{"item":"forest","shot":"chase","dates":` + days(0, 0) + "}]"
    expect refusal.int_at("clash_count") == 1
  })
}

test "more items are reserved all together or not at all" with scenarios {
  with_server(() => {
    Crew { cora, ani, .. } = open_studio()
    _ = add_shot(cora, "chase", days(2, 4), ["fox-1"])
    _ = add_shot(cora, "nap", days(4, 5), ["barn"])
    taken = cora.post("/shots/nap/items", `{"items":["owl-1","fox-1"]}`)
    expect is_refused(taken, 409, "already_reserved")
    unknown = cora.post("/shots/nap/items", `{"items":["owl-1","fox-9"]}`)
    expect is_refused(unknown, 422, "unknown_items") and unknown.json_at("items") == `["fox-9"]`
    expect is_refused(ani.post("/shots/nap/items", `{"items":["owl-1"]}`), 403, "wrong_role")

    expect cora.post("/shots/nap/items", `{"items":["fox-2","barn","fox-2"]}`).status() == 200
    expect ani.get("/shots/nap").json_at("items") == `["barn","fox-2"]`
  })
}

test "unknown items are listed once each, in the order that they were asked for" with scenarios {
  with_server(() => {
    Crew { cora, .. } = film_owl_and_fox(0)
    refusal = cora.post("/shots/chase/items", `{"items":["moon","barn","cave","moon"]}`)
    expect refuses_items(refusal, 422, "unknown_items", ["moon", "cave"])
  })
}

test "a shot needs a new name, and dates that are in order" with scenarios {
  with_server(() => {
    Crew { cora, .. } = open_studio()
    expect add_shot(cora, "chase", days(4, 3), []).status() == 400
    expect add_shot(cora, "chase", `{"first":"2027-03-05","last":"2027-03-32"}`, []).status() == 400
    always = `{"first":"0001-01-01","last":"9999-12-31"}`
    expect add_shot(cora, "chase", always, ["barn"]).status() == 201
    expect is_refused(add_shot(cora, "chase", days(0, 0), []), 409, "name_taken")
    expect is_refused(add_shot(cora, "nap", days(0, 0), ["barn"]), 409, "already_reserved")
  })
}

test "when coordinators ask for an item at the same moment, exactly one gets it" with scenarios {
  with_server(() => {
    Crew { cora, .. } = open_studio()
    (carl, cleo) = (hire("carl", "coordinator"), hire("cleo", "coordinator"))
    _ = add_shot(cleo, "dream", days(1, 2), [])
    statuses = simulate(only: [], () => tasks.map_index(3, i => match i {
      0 => add_shot(cora, "chase", days(0, 2), ["forest", "fox-1"]).status()
      1 => add_shot(carl, "nap", days(2, 4), ["fox-1", "barn"]).status()
      else => cleo.post("/shots/dream/items", `{"items":["fox-1"]}`).status()
    }))

    expect statuses.count(status => status == 409) == 2
    expect statuses.count(status => status is 200 | 201) == 1
    expect cora.get("/shots?item=fox-1").int_at("results.size") == 1
  })
}

test "a shot moves with all of its items, or stays where it was" with scenarios {
  with_server(() => {
    Crew { cora, .. } = open_studio()
    _ = add_shot(cora, "chase", days(0, 2), ["forest", "fox-1"])
    _ = add_shot(cora, "nap", days(5, 6), ["fox-1"])
    expect is_refused(cora.put("/shots/chase/dates", days(0, 5)), 409, "already_reserved")
    expect cora.get("/shots/chase").json_at("dates") == days(0, 2)

    expect cora.put("/shots/chase/dates", days(2, 4)).status() == 200
    expect add_shot(cora, "dawn", days(0, 1), ["forest", "fox-1"]).status() == 201
    expect add_shot(cora, "dusk", days(4, 4), ["forest"]).status() == 409
  })
}

test "releasing an item frees just that one, and canceling frees them all for good" with scenarios {
  with_server(() => {
    Crew { cora, .. } = open_studio()
    _ = add_shot(cora, "chase", days(0, 2), ["forest", "fox-1"])
    expect cora.delete("/shots/chase/items/fox-1").json_at("items") == `["forest"]`
    expect cora.delete("/shots/chase/items/fox-1").status() == 404
    expect add_shot(cora, "nap", days(0, 2), ["fox-1"]).status() == 201
    expect cora.post("/shots/nap/items", `{"items":["forest"]}`).status() == 409

    expect cora.post("/shots/chase/cancel", "").json_at("is_canceled") == "true"
    expect cora.post("/shots/nap/items", `{"items":["forest"]}`).status() == 200
    expect is_refused(cora.post("/shots/chase/items", `{"items":["barn"]}`), 409, "shot_canceled")
    expect is_refused(cora.put("/shots/chase/dates", days(7, 8)), 409, "shot_canceled")
  })
}

test "a search for a day leaves out a canceled shot, which is still shown with its dates"
    with scenarios {
  with_server(() => {
    Crew { cora, ani, .. } = open_studio()
    _ = add_shot(cora, "chase", days(-3, 3), ["forest", "barn", "fox-1", "fox-2", "fox-smile"])
    _ = cora.post("/items", `{"tag":"cave","kind":"set"}`)
    _ = add_shot(cora, "dawn", days(0, 0), ["cave"])
    today = "day={nth_day(0)}"
    expect listed(ani.get("/shots?{today}"), "name") == ["chase", "dawn"]

    expect cora.post("/shots/chase/cancel", "").status() == 200
    expect listed(ani.get("/shots?{today}"), "name") == ["dawn"]
    expect listed(ani.get("/shots?{today}&limit=1"), "name") == ["dawn"]
    expect listed(ani.get("/shots?day={nth_day(-1)}"), "name").is_empty()

    expect listed(ani.get("/shots"), "name") == ["chase", "dawn"]
    shown = ani.get("/shots/chase")
    expect shown.json_at("dates") == days(-3, 3) and shown.json_at("is_canceled") == "true"
  })
}
