fn fox() -> Figure {
  Figure {
    puppet: "fox-1",
    face: "fox-smile",
    position: Position { x: 100, y: -40.5, z: 0 },
    facing: 359,
    pose: Map.of_pairs([("head", 10), ("tail", -45)]),
  }
}

fn in_forest(figure: Figure) -> Setup {
  Setup { set: "forest", characters: Map.of_pairs([("fox", figure)]) }
}

// Returns each difference from `fox()`, as JSON.
fn changes(figure: Figure) -> List<Text> {
  differences(in_forest(fox()), in_forest(figure)).map(difference => json.encode(difference))
}

test "a setup at the edge of every tolerance still matches" {
  expect changes(Figure {
    ..fox(),
    position: Position { x: 101, y: -41.5, z: 1 },
    facing: 1,
    pose: Map.of_pairs([("tail", 313), ("head", 12)]),
  }).is_empty()
}

test "a hundredth past a tolerance is a difference" {
  for position in [
    Position { ..fox().position, x: 101.01 },
    Position { ..fox().position, y: -41.51 },
    Position { ..fox().position, z: -1.01 },
  ] {
    expect differences(in_forest(fox()), in_forest(Figure { ..fox(), position }))
      == [:position(Change { character: "fox", recorded: fox().position, logged: position })]
  }

  expect changes(Figure { ..fox(), facing: 1.01 })
    == [`{"what":"facing","character":"fox","recorded":359.00,"logged":1.01}`]
  expect changes(Figure { ..fox(), pose: Map.of_pairs([("head", 7.99), ("tail", -45)]) })
    == [`{"what":"joint","character":"fox","joint":"head","recorded":10.00,"logged":7.99}`]
}

test "a look-alike, another face, and a joint that's left out or added are all listed" {
  pose: Pose = Map.of_pairs([("head", 10), ("ear", 5)])
  expect changes(Figure { ..fox(), puppet: "fox-2", face: "fox-frown", pose }) == [
    `{"what":"puppet","character":"fox","recorded":"fox-1","logged":"fox-2"}`,
    `{"what":"face","character":"fox","recorded":"fox-smile","logged":"fox-frown"}`,
    `{"what":"joint","character":"fox","joint":"tail","recorded":-45.00}`,
    `{"what":"joint","character":"fox","joint":"ear","logged":5.00}`,
  ]
}

test "another set, and a character who is missing or added, are all listed" {
  logged = Setup { set: "barn", characters: Map.of_pairs([("owl", fox())]) }
  expect differences(in_forest(fox()), logged).map(difference => json.encode(difference)) == [
    `{"what":"set","recorded":"forest","logged":"barn"}`,
    `{"what":"character_missing","character":"fox"}`,
    `{"what":"character_added","character":"owl"}`,
  ]
}

test "any setup matches itself, and the order of two doesn't matter" (a: Setup, b: Setup) {
  expect differences(a, a).is_empty()
  expect differences(a, b).size == differences(b, a).size
}
