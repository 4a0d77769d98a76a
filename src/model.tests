// Runs generated steps on the server and on plain models of the spec, which share none of its code.
import json
import server/scenarios { kill, start }
import ./scenes { add_shot, Crew, film_chase, frame, march, open_studio, span, with_server }

type Small = Int where 1 <= it <= 4

// ## Reserving

type ShotName = a | b | c
type Thing = barn | forest

type BookingStep =
  | reserve(ShotName, Thing)
  | release(ShotName, Thing)
  | move(ShotName, Small, Small)
  | cancel(ShotName)
  | retire(Thing)
  | restore(Thing)
  | crash

type BookingSteps = List<BookingStep> where it.size <= 24

data ModelShot { days: List<Int>, things: List<Thing> = [], is_canceled: Bool = false }

fn is_double_booked(shots: [ModelShot]) -> Bool {
  Thing.all.any(thing => [1, 2, 3, 4].any(day => {
    shots.count(shot => shot.things.has(thing) and shot.days.has(day)) > 1
  }))
}

test "reservations agree with a calendar that's checked day by day" (steps: BookingSteps)
    with scenarios {
  set_time_limit(2m)
  with_server(() => {
    Crew { cora, .. } = open_studio()
    var model = [ModelShot { days: [1, 2] }, ModelShot { days: [2, 3] }, ModelShot { days: [4] }]
    for (name, dates) in [("a", march(1, 2)), ("b", march(2, 3)), ("c", march(4, 4))] {
      _ = add_shot(cora, name, dates, [])
    }

    var retired = List<Thing>()
    for step in steps {
      var wanted = copy model
      (name, reply, is_sensible) = match step {
        :reserve(shot, thing) => {
          wanted[Int(shot)].things.push_unique(thing)
          (
            shot,
            cora.post("/shots/{shot}/items", `{"items":["` + thing.name + `"]}`),
            not retired.has(thing),
          )
        }
        :release(shot, thing) => {
          wanted[Int(shot)].things.retain(other => other != thing)
          (shot, cora.delete("/shots/{shot}/items/{thing}"), model[Int(shot)].things.has(thing))
        }
        :move(shot, first, last) => {
          wanted[Int(shot)].days = [1, 2, 3, 4].filter(day => first <= day <= last)
          can_move = first <= last and not model[Int(shot)].things.any(thing => retired.has(thing))
          (shot, cora.put("/shots/{shot}/dates", march(first, last)), can_move)
        }
        :cancel(shot) => {
          wanted[Int(shot)] = ModelShot { days: model[Int(shot)].days, is_canceled: true }
          (shot, cora.post("/shots/{shot}/cancel", ""), true)
        }
        :retire(thing) => {
          expect cora.post("/items/{thing}/retire", "").status() == 200
          retired.push_unique(thing)
          continue
        }
        :restore(thing) => {
          expect cora.post("/items/{thing}/restore", "").status() == 200
          retired.retain(other => other != thing)
          continue
        }
        :crash => {
          kill()
          start([])
          continue
        }
      }

      is_allowed = is_sensible and not model[Int(name)].is_canceled and not is_double_booked(wanted)
      expect if is_allowed { reply.status() == 200 } else { reply.status() is 400 | 404 | 409 }
      if is_allowed { model = wanted }

      saved = cora.get("/shots")
      for i, shot in model {
        expect saved.json_at("results.{i}.dates")
          == march(shot.days[0], shot.days[shot.days.size - 1])
        expect saved.json_at("results.{i}.items")
          == json.encode(shot.things.map(thing => "{thing}").sorted())
      }
    }
  })
}

// ## Retaking

// A retake of `length` frames. Its first is filmed `off_by` degrees from the frame that it
// replaces.
data Attempt {
  first: Small,
  length: Small,
  off_by: Nudge,
  uses_look_alike: Bool,
  is_finished: Bool,
}

type Nudge = Int where -3 <= it <= 3
type FilmStep = retake(Attempt) | approve_originals
type FilmSteps = List<FilmStep> where it.size <= 8

test "retakes agree with a plain list of frames" (steps: FilmSteps) with scenarios {
  set_time_limit(2m)
  with_server(() => {
    Crew { ani, sue, .. } = film_chase(4)
    var heads: List<Int> = [10, 20, 30, 40], recorded = copy heads
    for step in steps {
      if step is :retake(attempt) {
        last = min(attempt.first + attempt.length - 1, 4)
        number = sue.post("/shots/chase/retakes", span(attempt.first, last)).int_at("retake")
        path = "/shots/chase/retakes/{number}"
        puppet = if attempt.uses_look_alike { "fox-2" } else { "fox-1" }

        var retaken = copy heads
        for at in attempt.first..=if attempt.is_finished { last } else { last - 1 } {
          retaken[at - 1] += if at == attempt.first { attempt.off_by } else { 7 }
          expect ani.post("{path}/frames", frame(at, retaken[at - 1]).replace("fox-1", puppet))
              .status()
            == 201
        }

        strays_by = heads[attempt.first - 1] + attempt.off_by - recorded[attempt.first - 1]
        is_good = attempt.is_finished and not attempt.uses_look_alike and strays_by.abs() <= 2
        expect sue.post("{path}/approve", "").status() == if is_good { 200 } else { 409 }
        expect sue.post("{path}/cancel", "").status() == if is_good { 409 } else { 200 }
        if is_good {
          heads = retaken
          for at in attempt.first + 1..=last { recorded[at - 1] = heads[at - 1] }
        }
      } else {
        expect sue.post("/shots/chase/approve", span(1, 4)).status() == 204
      }

      shot = sue.get("/shots/chase/frames")
      for i, head in heads {
        expect shot.json_at("results.{i}.setup.characters.fox.pose.head") == "{head}.00"
      }
    }
  })
}
