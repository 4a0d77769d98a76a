import tasks
import server/scenarios { anonymous, count_writes_containing, kill, start, wait }
import ./scenes { admin, film_owl_and_fox, hire, is_refused, span, with_server, with_token }

const sam = `{"name":"sam","role":"supervisor"}`

test "only the admin adds people, and a token outlasts a crash" with scenarios {
  with_server(() => {
    cora = hire("cora", "coordinator")
    kill()
    start([])
    expect is_refused(cora.post("/people", sam), 403, "wrong_role")
    expect anonymous().post("/people", sam).status() == 401
    expect with_token("eve", "a-token-that-was-never-issued").post("/people", sam).status() == 401
    expect admin().post("/people", sam).status() == 201
    expect is_refused(admin().post("/people", sam), 409, "name_taken")
  })
}

test "nobody can be added as an admin, or under the admin's id" with scenarios {
  with_server(() => {
    expect admin().post("/people", `{"name":"sam","role":"admin"}`).status() == 400
    expect admin().post("/people", `{"name":"ADMIN","role":"animator"}`).status() == 400
    expect hire("admin", "animator").post("/people", sam).status() == 403
  })
}

test "a token isn't written to the disk, even for a request that may be repeated" with scenarios {
  with_server(() => {
    client = admin().with_header("idempotency-key", "k")
    token = client.post("/people", sam).text_at("token")
    expect is_refused(client.post("/people", sam), 409, "already_done")
    expect count_writes_containing("supervisor") > 0
    expect count_writes_containing(token) == 0
  })
}

test "a token stops working once it's replaced or revoked" with scenarios {
  with_server(() => {
    first = hire("ani", "animator")
    expect first.post("/people/ani/token", "").status() == 403
    expect first.delete("/people/ani/token").status() == 403

    second = with_token("ani", admin().post("/people/ani/token", "").text_at("token"))
    expect first.get("/people").status() == 401
    expect second.get("/people").status() == 200

    expect admin().delete("/people/ani/token").status() == 204
    expect second.get("/people").status() == 401
    expect admin().get("/people").json_at("results")
      == `[{"name":"ani","role":"animator","has_token":false}]`
    expect admin().delete("/people/nobody/token").status() == 404
  })
}

test "someone whose token is revoked keeps their name, and can be given another" with scenarios {
  with_server(() => {
    first = film_owl_and_fox(1).ani
    expect admin().delete("/people/ani/token").status() == 204
    namesake = admin().post("/people", `{"name":"ani","role":"animator"}`)
    expect is_refused(namesake, 409, "name_taken")

    second = with_token("ani", admin().post("/people/ani/token", "").text_at("token"))
    held = second.post("/shots/chase/hold", span(2, 2))
    expect held.status() == 201 and held.text_at("animator") == "ani"
    expect first.get("/people").status() == 401
  })
}

test "people are listed a page at a time" with scenarios {
  with_server(() => {
    for name in ["c", "a", "b"] { _ = hire(name, "animator") }
    first = admin().get("/people?limit=2")
    expect first.int_at("results.size") == 2 and first.text_at("results.0.name") == "a"
    second = admin().get("/people?limit=2&cursor={first.text_at("next")}")
    expect second.text_at("results.0.name") == "c" and second.json_at("next") == "null"
  })
}

// `check_caller` refuses the quick one. The library turns the slow one away itself, before the
// handler starts, and tells the client to retry.
test "a request that's still arriving when its token is revoked saves nothing" with scenarios {
  (duration, status) = each((400ms, 401), (4s, 503))
  with_server(() => {
    cora = hire("cora", "coordinator")
    (late, _) = tasks.all(
      () => cora.with_slow_body(duration).post("/items", `{"tag":"barn","kind":"set"}`),
      () => {
        wait(duration / 2)
        admin().delete("/people/cora/token")
      },
    )

    expect late.status() == status
    expect admin().get("/items").int_at("results.size") == 0
  })
}
