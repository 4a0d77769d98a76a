# Notes

## Open questions about the spec

None.

## What must always hold

1. No puppet, set or face is in two shots on one day, even if two coordinators ask at once. A shot has
   an item on a day if any of its runs does. A run is some items, each for all of the run's dates,
   which are whole days and include both ends. A shot's own items and dates are one run, and each of
   its bookings is another.
2. A booking keeps its items and dates until it's itself moved or removed, or its shot is canceled. The
   shot never uses its number again.
3. Searches agree with the schedule. An item is listed as free for some days exactly when a new shot
   could reserve it for them, and a search for a day finds exactly the shots that have that day.
4. A reserved or booked item is in the stock. An item that's in any logged frame stays in the stock for
   good, so its tag never passes to another object.
5. A retired item is never newly reserved, booked or filmed.
6. A frame, held or not, is only logged with items that its shot has on that day, and it uses each as
   what it is: a set, or that character's puppet or face.
7. A hold logs all of its frames, each with exactly the setup of the frame that it repeats, or is
   refused and changes nothing.
8. A frame that has been logged is never changed or lost, and only an approved retake replaces it.
9. A retake only gains frames while it's open, and within its span. Until it's closed, those frames
   can't be in another retake, and their originals can't be approved. It's approved and cut in as a
   whole, once all of its frames are logged.
10. A retake isn't approved unless its first frame matches the recorded continuity, and a refusal says
    what differs. Nobody may overrule a mismatch. The recorded continuity is the newest version of the
    frame that's either the original or a later frame of an approved retake, so however often a retake
    begins at one frame, it stays within one tolerance of the same setup.
11. No retake is approved that changes a frame's set, or the puppet playing a character who stays in
    it, except to one that the retake has kept in every frame from its first to that one.
12. Canceling a shot is final. Its name stays taken and its frames and retakes can be read as they
    were, but it has no days and no bookings, and nothing more is booked, logged or approved in it.
13. A person keeps their name and their one role. Only coordinators reserve or book, only animators log
    frames and only supervisors approve.
14. Someone without a current token can do nothing. The admin hands out tokens, and a token is shown
    only to the admin who issues it.

## Other rules

- Names of people, items, characters, joints and shots are 1 to 40 lower-case letters, digits,
  hyphens or underscores.
- A wrong body for a booking or a hold, such as one with no items or too many frames, gets 400 before
  the caller's role or the shot is checked.
- A run's dates may be in the past. A request for several items, or a move, works in full or not at all.
- Releasing an item, moving or removing a booking, or moving or canceling a shot frees its items at
  once, even partway through a day, unless another of the shot's runs has them.
- Releasing an item that the shot has only in a booking gets 404.
- In a canceled shot, a change to a booking gets `shot_canceled` even if there's no such booking or
  retake.
- A refusal lists the first 1,000 clashes, and its `clash_count` counts them all. A clash is a pair
  of a wanted item and another shot that has it on a wanted day. Its `dates` are those of that shot's
  earliest run to have the item on a wanted day, by first day and then by last.
- Asking for a retired item is refused even if the shot already has it, and so is sending the dates
  of a shot or a booking that lists one, even if they're unchanged.
- The `items` of `item_retired` are sorted. Those of `unknown_items` are in the request's order, and
  those of `not_reserved` are in the frame's.
- If stored frames name a tag that isn't in the stock, it can be added, and is taken to be the
  object that they used.
- Frames are logged in order from 1, up to 10,000 in a shot.
- A character is in a frame at most once, with at least one joint. A position is within 100 m of the
  origin on each axis, and an angle is from -360° to 360°.
- A hold gets `not_logged` before `no_more_frames`, but a take that's already full gets
  `no_more_frames` whatever `first` is, as for one frame. After those come the refusals that logging
  its setup would get: `not_scheduled`, `wrong_items`, `not_reserved` and then `item_retired`.
- Any logged frames can be retaken, whether or not they've been approved. A retake replaces them one
  for one.
- A retake after the shot's dates needs the coordinator to book its items first, or to move the shot.
  Approving needs no reservation.
- Approving a frame again changes nothing. A frame that's been replaced no longer shows an approval.
