// Reserves and books by generated steps, on the server and on a plain calendar, which shares none
// of its code.
import json
import server/scenarios { kill, start, TestClient }
import ./scenes { add_shot, book, Crew, days, listed, nth_day, open_studio, with_server }

type Small = Int where 1 <= it <= 4
type ShotName = a | b | c
type Thing = barn | forest
type Things = List<Thing> where it.size <= 2
type Pick = Int where 1 <= it <= 2  // a booking's number

type BookingStep =
  | reserve(ShotName, Thing)
  | release(ShotName, Thing)
  | move(ShotName, Small, Small)
  | book(ShotName, Things, Small, Small)
  | move_booking(ShotName, Pick, Small, Small)
  | remove_booking(ShotName, Pick)
  | cancel(ShotName)
  | retire(Thing)
  | restore(Thing)
  | crash

type BookingSteps = List<BookingStep> where it.size <= 24

data ModelBooking { number: Int, days: List<Int>, things: List<Thing> }

data ModelShot {
  days: List<Int>,
  things: List<Thing> = [],
  bookings: List<ModelBooking> = [],
  last_number: Int = 0,
  is_canceled: Bool = false,
}

fn ModelShot.has(self, thing: Thing, day: Int) -> Bool {
  (@things.has(thing) and @days.has(day))
    or @bookings.any(booking => booking.things.has(thing) and booking.days.has(day))
}

fn ModelShot.has_day(self, day: Int) -> Bool {
  not @is_canceled and (@days.has(day) or @bookings.any(booking => booking.days.has(day)))
}

fn days_from(first: Int, last: Int) -> List<Int> {
  [1, 2, 3, 4].filter(day => first <= day <= last)
}

fn dates_of(each_day: [Int]) -> Text { days(each_day[0], each_day[each_day.size - 1]) }

fn tags_of(things: [Thing]) -> List<Text> {
  Thing.all.filter(thing => things.has(thing)).map(thing => "{thing}")
}

fn is_double_booked(shots: [ModelShot]) -> Bool {
  Thing.all.any(thing => [1, 2, 3, 4].any(day => shots.count(shot => shot.has(thing, day)) > 1))
}

fn expect_same_bookings(client: TestClient, model: [ModelShot]) {
  for name in ShotName.all {
    saved = client.get("/shots/{name}/bookings")
    bookings = model[Int(name)].bookings
    expect saved.int_at("results.size") == bookings.size
    for i, booking in bookings {
      expect saved.int_at("results.{i}.booking") == booking.number
      expect saved.json_at("results.{i}.dates") == dates_of(booking.days)
      expect saved.json_at("results.{i}.items") == json.encode(tags_of(booking.things))
    }
  }
}

// What's listed as free is compared with the model, and with what a new shot is given.
fn expect_same_searches(cora: TestClient, model: [ModelShot], retired: [Thing]) {
  for first in 1..=4 {
    // This also has to leave out the new shots below, which have been canceled.
    expect listed(cora.get("/shots?day={nth_day(first)}"), "name")
      == ShotName.all.filter(name => model[Int(name)].has_day(first)).map(name => "{name}")
    for thing in Thing.all {
      expect listed(cora.get("/shots?item={thing}&day={nth_day(first)}"), "name")
        == ShotName.all.filter(name => model[Int(name)].has(thing, first)).map(name => "{name}")
    }

    for last in first..=4 {
      free = listed(
        cora.get("/items?kind=set&free_from={nth_day(first)}&free_to={nth_day(last)}"),
        "tag",
      )
      for thing in Thing.all {
        is_taken = days_from(first, last).any(day => model.any(shot => shot.has(thing, day)))
        is_free = not is_taken and not retired.has(thing)
        expect free.has("{thing}") == is_free

        name = "new-{thing}-{first}-{last}"
        expect add_shot(cora, name, days(first, last), ["{thing}"]).status()
          == if is_free { 201 } else { 409 }
        if is_free { expect cora.post("/shots/{name}/cancel", "").status() == 200 }
      }
    }
  }
}

test "reservations agree with a calendar that's checked day by day" (steps: BookingSteps)
    with scenarios {
  set_time_limit(2m)
  with_server(() => {
    Crew { cora, .. } = open_studio()
    var model = [ModelShot { days: [1, 2] }, ModelShot { days: [2, 3] }, ModelShot { days: [4] }]
    for (name, dates) in [("a", days(1, 2)), ("b", days(2, 3)), ("c", days(4, 4))] {
      _ = add_shot(cora, name, dates, [])
    }

    // So that most steps find a booking to move or remove.
    for (name, day, things) in [
      (ShotName.a, 4, [Thing.barn]),
      (:b, 1, [:forest]),
      (:c, 2, [:barn]),
    ] {
      expect book(cora, name.name, days(day, day), tags_of(things)).status() == 201
      model[Int(name)].bookings.push(ModelBooking {
        number: 1,
        days: [day],
        things: copy things[..],
      })

      model[Int(name)].last_number = 1
    }

    var retired = List<Thing>()
    for step in steps {
      var wanted = copy model
      (name, reply, is_sensible) = match step {
        :reserve(shot, thing) => {
          wanted[Int(shot)].things.push_unique(thing)
          (
            shot,
            cora.post("/shots/{shot}/items", `{"items":["` + thing.name + `"]}`),
            not retired.has(thing),
          )
        }
        :release(shot, thing) => {
          wanted[Int(shot)].things.retain(other => other != thing)
          (shot, cora.delete("/shots/{shot}/items/{thing}"), model[Int(shot)].things.has(thing))
        }
        :move(shot, first, last) => {
          wanted[Int(shot)].days = days_from(first, last)
          can_move = first <= last and not model[Int(shot)].things.any(thing => retired.has(thing))
          (shot, cora.put("/shots/{shot}/dates", days(first, last)), can_move)
        }
        :book(shot, things, first, last) => {
          number = model[Int(shot)].last_number + 1
          wanted[Int(shot)].last_number = number
          wanted[Int(shot)].bookings.push(ModelBooking {
            number,
            days: days_from(first, last),
            things,
          })

          can_book =
            first <= last and not things.is_empty() and not things.any(thing => retired.has(thing))
          (shot, book(cora, shot.name, days(first, last), things.map(thing => "{thing}")), can_book)
        }
        :move_booking(shot, number, first, last) => {
          var can_move = false
          for edit booking in wanted[Int(shot)].bookings {
            if booking.number != number { continue }
            booking.days = days_from(first, last)
            can_move = first <= last and not booking.things.any(thing => retired.has(thing))
          }

          (shot, cora.put("/shots/{shot}/bookings/{number}/dates", days(first, last)), can_move)
        }
        :remove_booking(shot, number) => {
          wanted[Int(shot)].bookings.retain(booking => booking.number != number)
          exists = model[Int(shot)].bookings.any(booking => booking.number == number)
          (shot, cora.delete("/shots/{shot}/bookings/{number}"), exists)
        }
        :cancel(shot) => {
          wanted[Int(shot)] = ModelShot { days: model[Int(shot)].days, is_canceled: true }
          (shot, cora.post("/shots/{shot}/cancel", ""), true)
        }
        :retire(thing) => {
          expect cora.post("/items/{thing}/retire", "").status() == 200
          retired.push_unique(thing)
          continue
        }
        :restore(thing) => {
          expect cora.post("/items/{thing}/restore", "").status() == 200
          retired.retain(other => other != thing)
          continue
        }
        :crash => {
          kill()
          start([])
          continue
        }
      }

      is_allowed = is_sensible and not model[Int(name)].is_canceled and not is_double_booked(wanted)
      success = match step {
        :book(_, _, _, _) => 201
        :remove_booking(_, _) => 204
        else => 200
      }

      expect if is_allowed { reply.status() == success } else { reply.status() is 400 | 404 | 409 }
      if is_allowed { model = wanted }

      saved = cora.get("/shots")
      for i, shot in model {
        expect saved.json_at("results.{i}.dates") == dates_of(shot.days)
        expect saved.json_at("results.{i}.items")
          == json.encode(shot.things.map(thing => "{thing}").sorted())
      }

      expect_same_bookings(cora, model)
    }

    expect_same_searches(cora, model, retired)
  })
}
