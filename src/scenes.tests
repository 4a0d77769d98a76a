// Helpers for the tests that run the real server on a simulated network, disk and clock.
import json
import time { Date }
import server/scenarios { Reply, TestClient, as_user }
import ./main

const admin_token = "the-admin-token-for-tests"

pub fn with_server(scene: fn()) {
  scenarios.run(main.main, settings: ["ADMIN_TOKEN={admin_token}"], scene)
}

pub fn with_token(name: Str, token: Str) -> TestClient {
  as_user(name).with_header("authorization", "Bearer {token}")
}

pub fn admin() -> TestClient { with_token("admin", admin_token) }

pub fn hire(name: Str, role: Str) -> TestClient {
  body = json.object().put("name", name).put("role", role).finish()
  with_token(name, admin().post("/people", body).text_at("token"))
}

pub fn is_refused(reply: Reply, status: Int, code: Str) -> Bool {
  reply.status() == status and reply.text_at("error") == code
}

pub fn refuses_items(reply: Reply, status: Int, code: Str, items: [Text]) -> Bool {
  is_refused(reply, status, code) and reply.json_at("items") == json.encode(copy items)
}

// Returns this field of each result on a page.
pub fn listed(page: Reply, field: Str) -> List<Text> {
  json.parse(page.body).at("results").list(f: it => it.at(field).text())
}

pub data Crew { cora: TestClient, ani: TestClient, sue: TestClient }

// Hires a coordinator, an animator and a supervisor, and stocks two sets, two look-alike foxes and
// an owl.
pub fn open_studio() -> Crew {
  cora = hire("cora", "coordinator")
  stock = [
    `{"tag":"forest","kind":"set"}`,
    `{"tag":"barn","kind":"set"}`,
    `{"tag":"fox-1","kind":"puppet","character":"fox"}`,
    `{"tag":"fox-2","kind":"puppet","character":"fox"}`,
    `{"tag":"fox-smile","kind":"face","character":"fox"}`,
    `{"tag":"fox-frown","kind":"face","character":"fox"}`,
    `{"tag":"owl-1","kind":"puppet","character":"owl"}`,
    `{"tag":"owl-blink","kind":"face","character":"owl"}`,
  ]

  for item in stock { expect cora.post("/items", item).status() == 201 }
  Crew { cora, ani: hire("ani", "animator"), sue: hire("sue", "supervisor") }
}

// Day 0 is 1 March 2027, which is when a scene begins.
pub fn nth_day(n: Int) -> Date {
  Date.of(2027, 3, 1)?.plus_days(n) else panic("that's a date")
}

pub fn days(first: Int, last: Int) -> Text {
  json.object().put("first", "{nth_day(first)}").put("last", "{nth_day(last)}").finish()
}

pub fn book(client: TestClient, name: Str, dates: Str, items: [Text]) -> Reply {
  client.post(
    "/shots/{name}/bookings",
    `{"dates":` + dates + `,"items":` + json.encode(copy items) + "}",
  )
}

pub fn add_shot(client: TestClient, name: Str, dates: Str, items: [Text]) -> Reply {
  client.post(
    "/shots",
    `{"name":"` + name + `","dates":` + dates + `,"items":` + json.encode(copy items) + "}",
  )
}

// A frame's body, in which the fox stands in the forest with its head at this angle.
pub fn frame(number: Int, head: Int = 0) -> Text {
  fox = `{"puppet":"fox-1","face":"fox-smile","position":{"x":100.00,"y":-40.50,"z":0.00},`
    + `"facing":90.00,"pose":{"head":`
    + "{head}"
    + `.00,"tail":-45.00}}`
  `{"number":` + "{number}" + `,"setup":{"set":"forest","characters":{"fox":` + fox + "}}}"
}

pub const owl = `"owl":{"puppet":"owl-1","face":"owl-blink","position":{"x":0,"y":0,"z":0},`
  + `"facing":0,"pose":{"head":0}}`

// A frame's body, which has the owl and then the fox.
pub fn owl_and_fox(number: Int, owl_puppet: Str = "owl-1", fox_puppet: Str = "fox-1") -> Text {
  frame(number)
    .replace(`"characters":{`, `"characters":{` + owl + ",")
    .replace("owl-1", owl_puppet)
    .replace("fox-1", fox_puppet)
}

pub fn log_frames(animator: TestClient, path: Str, bodies: [Text]) {
  for body in bodies { expect animator.post(path, body).status() == 201 }
}

pub fn setups_at(client: TestClient, path: Str) -> List<Text> {
  json.parse(client.get(path).body).at("results").list(f: it => "{it.at("setup").json()}")
}

// The open retake of "chase" shows just this difference, both before and after approving it is
// refused with the same.
pub fn expect_mismatch(supervisor: TestClient, retake: Int, number: Int, difference: Str) {
  path = "/shots/chase/retakes/{retake}"
  shown = supervisor.get(path)
  expect shown.int_at("differs_at") == number and shown.json_at("differences") == "[{difference}]"

  refusal = supervisor.post("{path}/approve", "")
  expect is_refused(refusal, 409, "continuity_mismatch")
  expect refusal.int_at("frame") == number and refusal.json_at("differences") == "[{difference}]"
  expect supervisor.get(path).body == shown.body
}

// Opens the studio, and schedules the shot "chase" for days 0 to 2. In each of its frames, the
// fox's head is at ten times the frame's number.
pub fn film_chase(frame_count: Int) -> Crew {
  crew = open_studio()
  items: List<Text> = ["forest", "fox-1", "fox-2", "fox-smile", "fox-frown"]
  expect add_shot(crew.cora, "chase", days(0, 2), items).status() == 201
  for number in 1..=frame_count {
    expect crew.ani.post("/shots/chase/frames", frame(number, number * 10)).status() == 201
  }

  crew
}

// Opens the studio, and gives "chase" the whole stock for today. Its five frames are all alike.
pub fn film_still_chase() -> Crew {
  crew = open_studio()
  items: List<Text> = [
    "forest", "barn", "fox-1", "fox-2", "fox-smile", "fox-frown", "owl-1", "owl-blink",
  ]
  expect add_shot(crew.cora, "chase", days(0, 0), items).status() == 201
  for number in 1..=5 {
    expect crew.ani.post("/shots/chase/frames", frame(number)).status() == 201
  }

  crew
}

// Opens the studio, with two puppets and one face for each character. "chase" has the whole stock
// from day -3 to day 3, and its frames have both characters.
pub fn film_owl_and_fox(frame_count: Int) -> Crew {
  crew = open_studio()
  second_owl = `{"tag":"owl-2","kind":"puppet","character":"owl"}`
  expect crew.cora.post("/items", second_owl).status() == 201
  expect crew.cora.delete("/items/fox-frown").status() == 204
  stock = listed(crew.cora.get("/items"), "tag")
  expect add_shot(crew.cora, "chase", days(-3, 3), stock).status() == 201
  log_frames(crew.ani, "/shots/chase/frames", List.filled_by(frame_count, i => owl_and_fox(i + 1)))
  crew
}

pub fn span(first: Int, last: Int) -> Text {
  json.object().put("first", first).put("last", last).finish()
}
