// What stood on the set for a frame, and how one such setup differs from another.
import json { Json }
import ./tags { Tag }

pub type Hundredths = Decimal(2)
pub type Millimeters = Hundredths where -100_000 <= it <= 100_000
pub type Degrees = Hundredths where -360 <= it <= 360

const position_tolerance: Hundredths = 1
const angle_tolerance: Hundredths = 2

// Measured from the set's own origin.
pub data Position { x: Millimeters, y: Millimeters, z: Millimeters }

// The angle of each joint, by the joint's name.
pub type Pose = Map<Tag, Degrees> where not it.is_empty(), "needs at least one joint"

// How one character appears. `facing` is the way that the whole puppet is turned.
pub data Figure { puppet: Tag, face: Tag, position: Position, facing: Degrees, pose: Pose }

pub data Setup { set: Tag, characters: Map<Tag, Figure> }
pub Setup is Json

pub type Difference =
  | set(SetChange)
  | character_missing(Character)
  | character_added(Character)
  | puppet(Change<Tag>)
  | face(Change<Tag>)
  | position(Change<Position>)
  | facing(Change<Degrees>)
  | joint(JointChange)

pub data SetChange { recorded: Tag, logged: Tag }
pub data Character { character: Tag }
pub data Change<T> { character: Tag, recorded: T, logged: T }

// An angle is none if that setup doesn't give the joint.
pub data JointChange { character: Tag, joint: Tag, recorded: Degrees?, logged: Degrees? }

pub Difference is Json { tag = :member("what") }

// Lists each way in which `logged` fails to match `recorded`.
pub fn differences(recorded: Setup, logged: Setup) -> List<Difference> {
  claim result.is_empty() == setups_match(recorded, logged)
  claim lists_what_differs(result, recorded, logged)

  var found = List<Difference>()
  if recorded.set != logged.set {
    found.push(:set(SetChange { recorded: recorded.set, logged: logged.set }))
  }

  for character, was in recorded.characters {
    invariant every difference: Difference {
      spec is_to_come = character_in(difference) is some(name)
        and (_rest.has(name) or not recorded.characters.has(name))
      spec is_real = setups_differ_by(recorded, logged, difference)
      times_listed(found, difference) == once_if(is_real and not is_to_come)
    }

    match logged.characters.get(character) {
      some(now) => found += figure_differences(character, was, now)
      none => found.push(:character_missing(Character { character }))
    }
  }

  for character, _ in logged.characters {
    invariant every difference: Difference {
      spec is_to_come = difference is :character_added(added) and _rest.has(added.character)
      spec is_real = setups_differ_by(recorded, logged, difference)
      times_listed(found, difference) == once_if(is_real and not is_to_come)
    }

    if not recorded.characters.has(character) {
      found.push(:character_added(Character { character }))
    }
  }

  found
}

fn figure_differences(character: Tag, was: Figure, now: Figure) -> List<Difference> {
  claim result.is_empty() == figures_match(was, now)
  claim every difference: Difference {
    spec is_real = character_in(difference) == character and figures_differ_by(was, now, difference)
    times_listed(result, difference) == once_if(is_real)
  }

  var found = List<Difference>()
  if was.puppet != now.puppet {
    found.push(:puppet(Change { character, recorded: was.puppet, logged: now.puppet }))
  }

  if was.face != now.face {
    found.push(:face(Change { character, recorded: was.face, logged: now.face }))
  }

  if has_moved(was.position, now.position) {
    found.push(:position(Change { character, recorded: was.position, logged: now.position }))
  }

  if has_turned(was.facing, now.facing) {
    found.push(:facing(Change { character, recorded: was.facing, logged: now.facing }))
  }

  found + pose_differences(character, was.pose, now.pose)
}

fn pose_differences(character: Tag, was: Pose, now: Pose) -> List<Difference> {
  claim result.is_empty() == poses_match(was, now)
  claim every difference: Difference {
    spec is_real = character_in(difference) == character and poses_differ_by(was, now, difference)
    times_listed(result, difference) == once_if(is_real)
  }

  var found = List<Difference>()
  for joint, recorded in was {
    invariant every difference: Difference {
      spec is_to_come =
        difference is :joint(change) and (_rest.has(change.joint) or not was.has(change.joint))
      spec is_real = character_in(difference) == character and poses_differ_by(was, now, difference)
      times_listed(found, difference) == once_if(is_real and not is_to_come)
    }

    logged = now.get(joint)
    if logged is some(angle) and not has_turned(recorded, angle) { continue }
    found.push(:joint(JointChange { character, joint, recorded, logged }))
  }

  for joint, logged in now {
    invariant every difference: Difference {
      spec is_to_come =
        difference is :joint(change) and _rest.has(change.joint) and not was.has(change.joint)
      spec is_real = character_in(difference) == character and poses_differ_by(was, now, difference)
      times_listed(found, difference) == once_if(is_real and not is_to_come)
    }

    if not was.has(joint) {
      found.push(:joint(JointChange { character, joint, recorded: none, logged }))
    }
  }

  found
}

fn has_moved(was: Position, now: Position) -> Bool {
  (was.x - now.x).abs() > position_tolerance
    or (was.y - now.y).abs() > position_tolerance
    or (was.z - now.z).abs() > position_tolerance
}

// Angles are compared the short way around, so 359 is 1 degree from 0.
fn has_turned(was: Degrees, now: Degrees) -> Bool {
  claim result == not angles_match(was, now)

  full_turn = Hundredths(360).units
  turn = (was - now).units.floor_mod(full_turn)
  min(turn, full_turn - turn) > angle_tolerance.units
}

// ## What it means to match
// These repeat README.md's words and numbers, and share nothing with the code above.

pub spec fn setups_match(a: Setup, b: Setup) -> Bool {
  a.set == b.set
    and (every character, one in a.characters {
      b.characters.get(character) is some(other) and figures_match(one, other)
    })
    and (every character, _ in b.characters { a.characters.has(character) })
}

spec fn figures_match(a: Figure, b: Figure) -> Bool {
  a.puppet == b.puppet
    and a.face == b.face
    and positions_match(a.position, b.position)
    and angles_match(a.facing, b.facing)
    and poses_match(a.pose, b.pose)
}

spec fn positions_match(a: Position, b: Position) -> Bool {
  -1 <= a.x - b.x <= 1 and -1 <= a.y - b.y <= 1 and -1 <= a.z - b.z <= 1
}

spec fn poses_match(a: Pose, b: Pose) -> Bool {
  (every joint, one in a { b.get(joint) is some(other) and angles_match(one, other) })
    and (every joint, _ in b { a.has(joint) })
}

// The two are within 2 degrees, give or take whole turns.
spec fn angles_match(a: Degrees, b: Degrees) -> Bool {
  gap = if a > b { a - b } else { b - a }
  gap <= 2 or 358 <= gap <= 362 or 718 <= gap
}

// The set is the same, and so is the puppet of each character who is in both.
pub spec fn has_same_set_and_puppets(a: Setup, b: Setup) -> Bool {
  a.set == b.set and every character, one in a.characters {
    if b.characters.get(character) is some(other) { one.puppet == other.puppet }
  }
}

// ## What it means to say what differs

// Each real difference is in the list once, and nothing else is in it.
pub spec fn lists_what_differs(list: [Difference], recorded: Setup, logged: Setup) -> Bool {
  every difference: Difference {
    times_listed(list, difference) == once_if(setups_differ_by(recorded, logged, difference))
  }
}

pub spec fn times_listed(list: [Difference], difference: Difference) -> Int {
  list.count(listed => listed == difference)
}

pub spec fn once_if(condition: Bool) -> Int {
  if condition { 1 } else { 0 }
}

// A difference is real if it quotes each setup on its own side, and what it quotes doesn't match.
pub spec fn setups_differ_by(a: Setup, b: Setup, difference: Difference) -> Bool {
  if difference is :set(SetChange { recorded, logged }) {
    return recorded == a.set and logged == b.set and recorded != logged
  }

  character = character_in(difference) else return false
  match (a.characters.get(character), b.characters.get(character)) {
    (some(one), some(other)) => figures_differ_by(one, other, difference)
    (some(_), none) => difference is :character_missing(_)
    (none, some(_)) => difference is :character_added(_)
    (none, none) => false
  }
}

spec fn character_in(difference: Difference) -> Tag? {
  match difference {
    :set(_) => none
    :character_missing(named) | :character_added(named) => named.character
    :puppet(change) | :face(change) => change.character
    :position(change) => change.character
    :facing(change) => change.character
    :joint(change) => change.character
  }
}

spec fn figures_differ_by(a: Figure, b: Figure, difference: Difference) -> Bool {
  match difference {
    :puppet(Change { recorded, logged, .. }) =>
      recorded == a.puppet and logged == b.puppet and recorded != logged
    :face(Change { recorded, logged, .. }) =>
      recorded == a.face and logged == b.face and recorded != logged
    :position(Change { recorded, logged, .. }) =>
      recorded == a.position and logged == b.position and not positions_match(recorded, logged)
    :facing(Change { recorded, logged, .. }) =>
      recorded == a.facing and logged == b.facing and not angles_match(recorded, logged)
    :joint(_) => poses_differ_by(a.pose, b.pose, difference)
    :set(_) | :character_missing(_) | :character_added(_) => false
  }
}

spec fn poses_differ_by(a: Pose, b: Pose, difference: Difference) -> Bool {
  :joint(JointChange { joint, recorded, logged, .. }) = difference else return false
  recorded == a.get(joint) and logged == b.get(joint) and match (recorded, logged) {
    (some(one), some(other)) => not angles_match(one, other)
    (some(_), none) | (none, some(_)) => true
    (none, none) => false
  }
}
