import tasks
import server/scenarios { kill, start }
import ./scenes {
  add_shot, Crew, film_chase, frame, hire, is_refused, march, open_studio, with_server,
}

test "a character's look-alike puppets are separate items" with scenarios {
  with_server(() => {
    Crew { ani, .. } = open_studio()
    expect ani.get("/items").int_at("results.size") == 8
    expect ani.get("/items?kind=puppet&character=fox").json_at("results")
      == `[{"tag":"fox-1","kind":"puppet","character":"fox","is_retired":false},`
        + `{"tag":"fox-2","kind":"puppet","character":"fox","is_retired":false}]`
  })
}

test "only a coordinator adds an item, and only under a new tag" with scenarios {
  with_server(() => {
    Crew { cora, ani, .. } = open_studio()
    expect is_refused(ani.post("/items", `{"tag":"cave","kind":"set"}`), 403, "wrong_role")
    expect is_refused(cora.post("/items", `{"tag":"fox-1","kind":"set"}`), 409, "tag_taken")
    expect cora.post("/items", `{"tag":"Fox-1","kind":"puppet","character":"fox"}`).status() == 400
    expect cora.post("/items", `{"tag":"fox-3","kind":"puppet"}`).status() == 400
    expect cora.post("/items", `{"tag":"cave","kind":"set","character":"fox"}`).status() == 400
  })
}

test "an item can be removed once no shot has it" with scenarios {
  with_server(() => {
    Crew { cora, ani, .. } = open_studio()
    _ = add_shot(cora, "chase", march(1, 2), ["fox-1"])
    expect is_refused(cora.delete("/items/fox-1"), 409, "item_reserved")
    _ = cora.delete("/shots/chase/items/fox-1")
    expect is_refused(ani.delete("/items/fox-1"), 403, "wrong_role")
    expect cora.delete("/items/fox-1").status() == 204
    expect cora.delete("/items/fox-1").status() == 404
  })
}

test "an item that a frame uses stays in the stock, so nothing else can take its tag"
    with scenarios {
  with_server(() => {
    Crew { cora, .. } = film_chase(1)
    _ = cora.post("/shots/chase/cancel", "")
    kill()
    start([])
    for tag in ["forest", "fox-1", "fox-smile"] {
      expect is_refused(cora.delete("/items/{tag}"), 409, "item_filmed")
      expect is_refused(cora.post("/items", `{"kind":"set","tag":"` + tag + `"}`), 409, "tag_taken")
    }

    // The shot had these too, but never filmed them.
    for tag in ["fox-2", "fox-frown"] { expect cora.delete("/items/{tag}").status() == 204 }
  })
}

test "an item that's filmed, released and removed at once is never both filmed and removed"
    with scenarios {
  with_server(() => {
    Crew { cora, ani, .. } = film_chase(0)
    statuses = simulate(
      only: [],
      () => tasks.all(
        () => ani.post("/shots/chase/frames", frame(1)).status(),
        () => {
          _ = cora.delete("/shots/chase/items/fox-1")
          cora.delete("/items/fox-1").status()
        },
      ),
    )

    expect [(201, 409), (409, 204), (422, 204)].has(statuses)
  })
}

test "an item that's reserved and removed at once is only one of the two" with scenarios {
  with_server(() => {
    Crew { cora, .. } = open_studio()
    carl = hire("carl", "coordinator")
    statuses = simulate(
      only: [],
      () => tasks.all(
        () => add_shot(cora, "chase", march(1, 2), ["barn"]).status(),
        () => carl.delete("/items/barn").status(),
      ),
    )

    expect statuses == (201, 409) or statuses == (422, 204)
    is_reserved = statuses.0 == 201
    expect cora.get("/items").contains("barn") == is_reserved
    expect cora.get("/shots").contains("barn") == is_reserved
  })
}
