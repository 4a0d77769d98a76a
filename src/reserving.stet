// What has to be checked before a shot is given a run, whether that's its own or a booking.
import server/http { Response }
import ./refusals
import ./schedule { Run }
import ./state { State }
import ./tags { Tag }

// Says why the shot can't have all of the wanted items for all of the wanted dates, if it can't.
pub fn refusal_to_reserve(state: State, name: Tag, wanted: Run, asked_for: Set<Tag>) -> Response? {
  claim (result is none) == can_reserve(state, name, wanted, asked_for)
  claim if result is some(refusal) { refusal.status is 409 | 422 }

  unknown = wanted.items.filter(item => not state.items.has(item)).keys()
  if not unknown.is_empty() { return refusals.unknown_items(unknown) }

  clashes = schedule.clashes(state.shots, state.bookings, name, wanted)
  if not clashes.is_empty() {
    return refusals.already_reserved(
      clashes,
      schedule.count_clashes(state.shots, state.bookings, name, wanted),
    )
  }

  retired = state.retired_among(asked_for)
  if not retired.is_empty() { return refusals.item_retired(retired) }

  none
}

pub spec fn can_reserve(state: State, name: Tag, wanted: Run, asked_for: Set<Tag>) -> Bool {
  (every item in wanted.items { state.items.row(item) is not none })
    and (every item in asked_for { state.items.row(item)?.is_retired != true })
    and schedule.has_no_clash(state.shots, state.bookings, name, wanted)
}
