// Tests of the whole server, which aren't about any one route.
import json
import tasks
import server/access_test { Customer }
import server/request_search
import server/scenarios { Reply, anonymous, as_user }
import server/two_worlds
import ./scenes {
  add_shot, admin, book, Crew, days, film_chase, frame, hire, nth_day, span, with_server,
  with_token,
}

test "the server won't start without an admin token that's hard to guess" with scenarios {
  (settings, reason): (List<Str>, Str) =
    each(([], "is required"), (["ADMIN_TOKEN=fifteen-letters"], "must have at least 16 bytes"))
  scenarios.run(main, autostart: false, settings: settings, () => {
    outcome = scenarios.run_command("")
    expect outcome.exit_code == 2 and outcome.stderr.contains(reason)
  })
}

fn expect_refused_at_start(token: Str) {
  scenarios.run(main, autostart: false, settings: ["ADMIN_TOKEN={token}"], () => {
    outcome = scenarios.run_command("")
    expect outcome.exit_code == 2 and outcome.stderr.contains("ADMIN_TOKEN")
    expect not (outcome.stdout + outcome.stderr).contains("0123456789")
  })
}

fn expect_admin_signs_in(token: Str) {
  scenarios.run(main, settings: ["ADMIN_TOKEN={token}"], () => {
    sam = `{"name":"sam","role":"supervisor"}`
    expect with_token("admin", token).post("/people", sam).status() == 201
  })
}

test "the server won't start with a newline after the admin's token, or a space before it"
    with scenarios {
  expect_refused_at_start(each("0123456789abcdef0123\n", " 0123456789abcdef0123"))
}

test "the admin's token may have spaces inside it" with scenarios {
  expect_admin_signs_in("correct horse battery staple")
}

// A header can't carry a control character, and loses the white space at its ends.
test "whatever is in the admin's token, the server refuses to start or lets the admin in"
    with scenarios {
  set_time_limit(3m)

  // These are a no-break space, a letter, three wide spaces, the line and paragraph separators,
  // and an emoji.
  others: List<Int> = [0xa0, 0xe9, 0x1680, 0x2003, 0x3000, 0x2028, 0x2029, 0x1f98a]
  code = each(List.filled_by(0x9f, i => i + 1) + others)
  is_never_allowed = code is 1..=0x1f | 0x7f..=0x9f | 0x2028 | 0x2029
  is_space = code is 0x20 | 0xa0 | 0x1680 | 0x2003 | 0x3000

  (start, end) = each(("", "0123456789abcdef"), ("0123456789", "abcdef"), ("0123456789abcdef", ""))
  token = "{start}{Char.of(u32(code)) else panic("that's a character")}{end}"
  if is_never_allowed or (is_space and (start == "" or end == "")) {
    expect_refused_at_start(token)
  } else {
    expect_admin_signs_in(token)
  }
}

// This runs many times, with a crash, a power loss, a full disk or a lost reply at each step.
test "whatever fails, an item goes to one shot, and a shot that was confirmed keeps it"
    with scenarios {
  with_server(() => {
    cora = hire("cora", "coordinator")
    _ = cora.post("/items", `{"tag":"barn","kind":"set"}`)
    replies = simulate(() => tasks.map_index(2, i => {
      add_shot(cora.with_header("idempotency-key", "{i}"), "shot-{i}", days(0, 1), ["barn"])
    }))

    // A client that got no reply can't tell if it has the item, so it asks again.
    retries = tasks.map_index(2, i => {
      add_shot(cora.with_header("idempotency-key", "{i}"), "shot-{i}", days(0, 1), ["barn"])
        .status()
    })

    expect retries.sorted() == [201, 409]
    found = cora.get("/shots?item=barn")
    expect found.int_at("results.size") == 1
    for i, reply in replies {
      if reply.end is :status(201) or retries[i] == 201 {
        expect found.text_at("results.0.name") == "shot-{i}"
      }
    }
  })
}

test "whatever fails, a retake is cut in whole or not at all" with scenarios {
  with_server(() => {
    Crew { ani, sue, .. } = film_chase(2)
    _ = sue.post("/shots/chase/retakes", span(1, 2))
    for number in 1..=2 {
      _ = ani.post("/shots/chase/retakes/1/frames", frame(number, 10))
    }

    reply = simulate(() => sue.post("/shots/chase/retakes/1/approve", ""))

    is_approved = sue.get("/shots/chase/retakes/1").text_at("status") == "approved"
    if reply.end is :status(200) { expect is_approved }
    expect sue.get("/shots/chase/frames").body.count(`"retake":1`)
      == if is_approved { 2 } else { 0 }
  })
}

// Makes one production's crew, and sends each route a request that works, for the next three tests
// to start from.
fn set_up_production(name: Str) -> Customer {
  cora = hire("{name}-cora", "coordinator")
  ani = hire("{name}-ani", "animator")
  sue = hire("{name}-sue", "supervisor")

  (forest, puppet, face) = ("{name}-forest", "{name}-fox", "{name}-smile")
  _ = cora.post("/items", `{"kind":"set","tag":"` + forest + `"}`)
  for (tag, kind) in [(puppet, "puppet"), (face, "face"), ("{name}-frown", "face")] {
    _ = cora.post(
      "/items",
      json.object().put("tag", tag).put("kind", kind).put("character", "fox").finish(),
    )
  }

  shot = "/shots/{name}-chase"
  _ = add_shot(cora, "{name}-chase", days(0, 1), [forest, puppet])
  _ = cora.post("{shot}/items", json.object().put("items", [face]).finish())
  _ = cora.put("{shot}/dates", days(0, 2))
  for _ in 1..=2 {
    expect book(cora, "{name}-chase", days(7, 8), [puppet]).status() == 201
  }

  expect cora.put("{shot}/bookings/1/dates", days(6, 8)).status() == 200
  expect cora.delete("{shot}/bookings/2").status() == 204
  expect cora.get("/items?free_from={nth_day(7)}&free_to={nth_day(8)}").status() == 200

  for verb in ["retire", "restore"] {
    expect cora.post("/items/{puppet}/{verb}", "").status() == 200
  }

  // What's filmed can't be removed, so the search needs this example of an item that can.
  spare = "{name}-spare"
  _ = cora.post("/items", `{"kind":"set","tag":"` + spare + `"}`)
  expect cora.delete("/items/{spare}").status() == 204

  setup = frame(1).replace("forest", forest).replace("fox-1", puppet).replace("fox-smile", face)
  for number in 1..=3 {
    expect ani.post("{shot}/frames", setup.replace(`"number":1`, `"number":` + "{number}")).status()
      == 201
  }

  _ = sue.post("{shot}/approve", span(1, 2))
  _ = sue.post("{shot}/retakes", span(1, 1))
  _ = ani.post("{shot}/retakes/1/restart", "")
  _ = ani.post("{shot}/retakes/2/cancel", "")
  for retake in 3..=4 {
    _ = sue.post("{shot}/retakes", span(1, 1))
    _ = ani.post("{shot}/retakes/{retake}/frames", setup)
    if retake == 3 {
      expect sue.post("{shot}/retakes/3/approve", "").status() == 200
    }
  }

  expect cora.post("{shot}/retakes/4/book", `{"dates":` + days(7, 8) + "}").status() == 201

  expect ani.post("{shot}/hold", span(4, 5)).status() == 201
  _ = sue.post("{shot}/retakes", span(2, 5))
  _ = ani.post("{shot}/retakes/5/frames", setup.replace(`"number":1`, `"number":2`))
  expect ani.post("{shot}/retakes/5/hold", span(3, 4)).status() == 201

  gone = hire("{name}-gone", "supervisor")
  expect admin().delete("/people/{name}-gone/token").status() == 204

  Customer {
    people: [cora, ani, sue],
    staff: [admin()],
    staff_only: ["POST DELETE /people/*"],
    refused: [
      (gone, "/* except /healthz"),
      (
        cora,
        "POST /shots/:name/frames /shots/:name/hold /shots/:name/approve /shots/:name/retakes/* except /shots/:name/retakes/:retake/book",
      ),
      (
        ani,
        "POST PUT DELETE /* except /shots/:name/frames /shots/:name/hold /shots/:name/retakes/*",
      ),
      (ani, "POST /shots/:name/retakes/:retake/approve /shots/:name/retakes/:retake/book"),
      (sue, "POST PUT DELETE /* except /shots/:name/approve /shots/:name/retakes/*"),
      (sue, "POST /shots/:name/retakes/:retake/frames /shots/:name/retakes/:retake/book"),
      (sue, "POST /shots/:name/retakes/:retake/hold"),
    ],
  }
}

// Everyone in the studio shares its data, so this tests only the roles and signing in.
test "each route refuses strangers, revoked tokens and the wrong roles" with scenarios {
  set_time_limit(5m)
  access_test.run(with_server, set_up_production, [:shared("/*")])
}

// This sends generated requests, and fails if one breaks a rule, causes a panic or gets a 500.
test "no sequence of requests breaks a rule" (seed: request_search.Seed) with scenarios {
  set_time_limit(5m)
  request_search.run(with_server, seed, set_up_production)
}

// The animator has a token in both worlds, but not the same one. Only she can tell, as her old one
// stops working.
test "no reply to anyone else depends on a person's token" with scenarios {
  set_time_limit(5m)
  two_worlds.run(with_server, worlds => {
    [cora, ani, sue] = set_up_production("a").people else panic("a crew is three people")
    _ = worlds.secretly(
      owner: ani,
      outsiders: [cora, sue, anonymous()],
      () => admin().post("/people/a-ani/token", ""),
    )
  })
}
