// Refusals that say more than a code and a message. Each has the same `error` and `message` as the
// server's other errors. A change that returns one saves nothing.
import json { Json }
import server/http { Response }
import ./continuity { Difference }
import ./film { FrameNumber }
import ./schedule { Clash }
import ./tags { Tag }

data ItemsRefusal is Json { error: Text, message: Text, items: List<Tag> }
data ClashRefusal is Json { error: Text, message: Text, clash_count: Int, clashes: List<Clash> }

data MismatchRefusal is Json {
  error: Text,
  message: Text,
  frame: FrameNumber,
  differences: List<Difference>,
}

pub fn unknown_items(items: List<Tag>) -> Response {
  message = "these items aren't in the stock"
  http.json(422, json.encode(ItemsRefusal { error: "unknown_items", message, items }))
}

pub fn already_reserved(clashes: List<Clash>, clash_count: Int) -> Response {
  message = "other shots have these items on some of those days"
  http.json(409, json.encode(ClashRefusal {
    error: "already_reserved",
    message,
    clash_count,
    clashes,
  }))
}

pub fn wrong_items(items: List<Tag>) -> Response {
  message = "these aren't in the stock as a set, or as that character's puppet or face"
  http.json(422, json.encode(ItemsRefusal { error: "wrong_items", message, items }))
}

pub fn not_reserved(items: List<Tag>) -> Response {
  message = "the shot hasn't reserved these items"
  http.json(409, json.encode(ItemsRefusal { error: "not_reserved", message, items }))
}

pub fn item_retired(items: List<Tag>) -> Response {
  message = "these items have been retired"
  http.json(409, json.encode(ItemsRefusal { error: "item_retired", message, items }))
}

pub fn continuity_mismatch(frame: FrameNumber, differences: List<Difference>) -> Response {
  message = "the retake breaks continuity at frame {frame}, so put the setup right and restart it"
  http.json(409, json.encode(MismatchRefusal {
    error: "continuity_mismatch",
    message,
    frame,
    differences,
  }))
}
