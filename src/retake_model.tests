// Retakes one shot again and again, on the server and on a plain list of frames, which shares none
// of its code. film_model.tests has several retakes under way at once.
import server/scenarios
import ./scenes { Crew, film_chase, frame, span, with_server }

type Small = Int where 1 <= it <= 4

// A retake of `length` frames. Its first is filmed `off_by` degrees from the frame that it
// replaces.
data Attempt {
  first: Small,
  length: Small,
  off_by: Nudge,
  uses_look_alike: Bool,
  is_finished: Bool,
}

type Nudge = Int where -3 <= it <= 3
type FilmStep = retake(Attempt) | approve_originals
type FilmSteps = List<FilmStep> where it.size <= 8

test "retakes agree with a plain list of frames" (steps: FilmSteps) with scenarios {
  set_time_limit(2m)
  with_server(() => {
    Crew { ani, sue, .. } = film_chase(4)
    var heads: List<Int> = [10, 20, 30, 40], recorded = copy heads
    for step in steps {
      if step is :retake(attempt) {
        last = min(attempt.first + attempt.length - 1, 4)
        number = sue.post("/shots/chase/retakes", span(attempt.first, last)).int_at("retake")
        path = "/shots/chase/retakes/{number}"
        puppet = if attempt.uses_look_alike { "fox-2" } else { "fox-1" }

        var retaken = copy heads
        for at in attempt.first..=if attempt.is_finished { last } else { last - 1 } {
          retaken[at - 1] += if at == attempt.first { attempt.off_by } else { 7 }
          expect ani.post("{path}/frames", frame(at, retaken[at - 1]).replace("fox-1", puppet))
              .status()
            == 201
        }

        strays_by = heads[attempt.first - 1] + attempt.off_by - recorded[attempt.first - 1]
        is_good = attempt.is_finished and not attempt.uses_look_alike and strays_by.abs() <= 2
        expect sue.post("{path}/approve", "").status() == if is_good { 200 } else { 409 }
        expect sue.post("{path}/cancel", "").status() == if is_good { 409 } else { 200 }
        if is_good {
          heads = retaken
          for at in attempt.first + 1..=last { recorded[at - 1] = heads[at - 1] }
        }
      } else {
        expect sue.post("/shots/chase/approve", span(1, 4)).status() == 204
      }

      shot = sue.get("/shots/chase/frames")
      for i, head in heads {
        expect shot.json_at("results.{i}.setup.characters.fox.pose.head") == "{head}.00"
      }
    }
  })
}
