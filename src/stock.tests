import json
import tasks
import server/scenarios { kill, start }
import ./scenes {
  add_shot, book, Crew, days, film_chase, film_owl_and_fox, frame, hire, is_refused, listed,
  nth_day, open_studio, with_server,
}

test "a character's look-alike puppets are separate items" with scenarios {
  with_server(() => {
    Crew { ani, .. } = open_studio()
    expect ani.get("/items").int_at("results.size") == 8
    expect ani.get("/items?kind=puppet&character=fox").json_at("results")
      == `[{"tag":"fox-1","kind":"puppet","character":"fox","is_retired":false},`
        + `{"tag":"fox-2","kind":"puppet","character":"fox","is_retired":false}]`
  })
}

test "only a coordinator adds an item, and only under a new tag" with scenarios {
  with_server(() => {
    Crew { cora, ani, .. } = open_studio()
    expect is_refused(ani.post("/items", `{"tag":"cave","kind":"set"}`), 403, "wrong_role")
    expect is_refused(cora.post("/items", `{"tag":"fox-1","kind":"set"}`), 409, "tag_taken")
    expect cora.post("/items", `{"tag":"Fox-1","kind":"puppet","character":"fox"}`).status() == 400
    expect cora.post("/items", `{"tag":"fox-3","kind":"puppet"}`).status() == 400
    expect cora.post("/items", `{"tag":"cave","kind":"set","character":"fox"}`).status() == 400
  })
}

test "an item can be removed once no shot has it" with scenarios {
  with_server(() => {
    Crew { cora, ani, .. } = open_studio()
    _ = add_shot(cora, "chase", days(0, 1), ["fox-1"])
    expect is_refused(cora.delete("/items/fox-1"), 409, "item_reserved")
    _ = cora.delete("/shots/chase/items/fox-1")
    expect is_refused(ani.delete("/items/fox-1"), 403, "wrong_role")
    expect cora.delete("/items/fox-1").status() == 204
    expect cora.delete("/items/fox-1").status() == 404
  })
}

test "an item that a frame uses stays in the stock, so nothing else can take its tag"
    with scenarios {
  with_server(() => {
    Crew { cora, .. } = film_chase(1)
    _ = cora.post("/shots/chase/cancel", "")
    kill()
    start([])
    for tag in ["forest", "fox-1", "fox-smile"] {
      expect is_refused(cora.delete("/items/{tag}"), 409, "item_filmed")
      expect is_refused(cora.post("/items", `{"kind":"set","tag":"` + tag + `"}`), 409, "tag_taken")
    }

    // The shot had these too, but never filmed them.
    for tag in ["fox-2", "fox-frown"] { expect cora.delete("/items/{tag}").status() == 204 }
  })
}

test "an item that's filmed, released and removed at once is never both filmed and removed"
    with scenarios {
  with_server(() => {
    Crew { cora, ani, .. } = film_chase(0)
    statuses = simulate(
      only: [],
      () => tasks.all(
        () => ani.post("/shots/chase/frames", frame(1)).status(),
        () => {
          _ = cora.delete("/shots/chase/items/fox-1")
          cora.delete("/items/fox-1").status()
        },
      ),
    )

    expect [(201, 409), (409, 204), (422, 204)].has(statuses)
  })
}

test "an item that's reserved and removed at once is only one of the two" with scenarios {
  with_server(() => {
    Crew { cora, .. } = open_studio()
    carl = hire("carl", "coordinator")
    statuses = simulate(
      only: [],
      () => tasks.all(
        () => add_shot(cora, "chase", days(0, 1), ["barn"]).status(),
        () => carl.delete("/items/barn").status(),
      ),
    )

    expect statuses == (201, 409) or statuses == (422, 204)
    is_reserved = statuses.0 == 201
    expect cora.get("/items").contains("barn") == is_reserved
    expect cora.get("/shots").contains("barn") == is_reserved
  })
}

test "a search ignores dates that are all blank, or misnamed" with scenarios {
  with_server(() => {
    Crew { cora, ani, .. } = film_owl_and_fox(0)
    expect cora.post("/items/fox-2/retire", "").status() == 200
    _ = add_shot(cora, "dawn", days(10, 10), [])
    expect cora.post("/shots/dawn/cancel", "").status() == 200

    today = nth_day(0)
    for query in ["free_from=&free_to=", "from={today}&to={today}"] {
      expect listed(ani.get("/items?{query}"), "tag").size == 8
    }

    expect listed(ani.get("/items?free_from={today}&free_to={today}"), "tag").is_empty()
    expect listed(ani.get("/shots?day="), "name") == ["chase", "dawn"]
  })
}

// Why an item is listed as a free face on day 1, or isn't.
type Standing = free | reserved_the_day_before | not_a_face | retired | reserved | booked

type Small = Int where 1 <= it <= 4

// Items of one standing come in rows, so that a page may have many to pass over.
type Rows = List<(Standing, Small)> where it.size <= 12

test "the pages of free items are full and in order, whatever lies between them" (
  rows: Rows,
  limit: Small,
) with scenarios {
  set_time_limit(2m)
  with_server(() => {
    cora = hire("cora", "coordinator")
    stock = rows.flat_map(((standing, count)) => List.filled(count, standing))
    var free = List<Text>(), tags = Map<Standing, List<Text>>()
    for i, standing in stock {
      tag = "item-{i.zero_pad(2)}"
      kind = if standing is :not_a_face { "puppet" } else { "face" }
      item = json.object().put("tag", tag).put("kind", kind).put("character", "fox").finish()
      expect cora.post("/items", item).status() == 201
      if standing is :retired { expect cora.post("/items/{tag}/retire", "").status() == 200 }
      if standing is :free | :reserved_the_day_before { free.push(tag) }
      tags.get_or_insert(standing, []).push(tag)
    }

    expect add_shot(cora, "dawn", days(0, 0), tags.get(:reserved_the_day_before) else []).status()
      == 201
    expect add_shot(cora, "chase", days(1, 2), tags.get(:reserved) else []).status() == 201
    if tags.get(:booked) is some(booked) {
      expect book(cora, "dawn", days(0, 1), booked).status() == 201
    }

    search = "/items?kind=face&free_from={nth_day(1)}&free_to={nth_day(1)}&limit={limit}"
    var cursor = ""
    loop {
      reply = cora.get("{search}&cursor={cursor}")
      expect listed(reply, "tag") == free.first_items(limit)
      page = json.parse(reply.body)
      free.remove_range(0, min(limit, free.size))
      expect page.at("next").has_value() == not free.is_empty()
      cursor = page.at("next").opt_text() else break
    }
  })
}
