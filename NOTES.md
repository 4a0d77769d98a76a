# Notes

## Open questions about the spec

None.

## What must always hold

1. No puppet, set or face is in two shots on one day, however each came by it, even if two
   coordinators ask at once. A shot has an item on a day if its own items and dates say so, or any of
   its bookings does.
2. A frame, held or not, is only logged with items that its shot has on that day.
3. A retake isn't approved unless its first frame matches the recorded continuity, and a refusal says
   what differs. Nobody may overrule a mismatch.
4. A frame that has been logged is never changed or lost, and only an approved retake replaces it.
5. Only coordinators reserve or book, only animators log frames and only supervisors approve.
   Someone without a current token can do nothing.
6. A retake only gains frames while it's open, and within its span. It's approved and cut in as a
   whole, once all of its frames are logged.
7. Frames that an open retake covers can't be in another retake, and their originals can't be
   approved.
8. Canceling a shot is final. Its name stays taken and its frames can be read, but nothing more is
   booked, logged or approved. Its bookings are removed, and its retakes stay as they were.
9. A reserved or booked item is in the stock, and a frame uses each item as what it is. An item that's
   in any logged frame stays in the stock for good, so its tag never passes to another object.
10. A person keeps their name and their one role. The admin hands out tokens, and a token is shown
    only to the admin who issues it.
11. No retake is approved that changes a frame's set, or the puppet playing a character who stays in
    it, except to one that the retake has kept in every frame from its first to that one.
12. However often a retake begins at the same frame, it stays within one tolerance of the same
    recorded continuity. That's the newest version of the frame that's either the original or a later
    frame of an approved retake.
13. A retired item is never newly reserved, booked or filmed.
14. A booking keeps its items and dates until it's itself moved or removed, or its shot is canceled.
15. A shot never uses a booking's number again.
16. An item is listed as free for some days exactly when a new shot could reserve it for them.
17. A held frame has exactly the setup of the frame that it repeats.
18. A hold logs all of its frames, or is refused and changes nothing.
19. A search for a day finds exactly the shots that have that day, and a canceled shot has none.

## Other rules

- Names of people, items, characters, joints and shots are 1 to 40 lower-case letters, digits,
  hyphens or underscores.
- A shot's own items and dates are one run, and each of its bookings is another. A run has each of
  its items for all of its dates, which are whole days and include both ends. They may be in the
  past. A request for several items, or a move, works in full or not at all.
- Releasing an item, moving or removing a booking, or moving or canceling a shot frees its items at
  once, even partway through a day, unless another of the shot's runs holds them. An item may go to
  another shot that same day, and the first can then log no more frames with it.
- Releasing an item that the shot has only in a booking gets 404.
- In a canceled shot, a change to a booking gets `shot_canceled` even if there's no such booking or
  retake. A body that's wrong, such as one with no items, gets 400 before anything else is checked.
- Asking for a retired item is refused even if the shot already has it, and so is sending the dates
  of a shot or a booking that lists one, even if they're unchanged. The refusal's `items` are sorted.
- A retired item that no shot has and no frame uses can be removed, like any other.
- If stored frames name a tag that isn't in the stock, it can be added, and is taken to be the
  object that they used.
- A refusal lists the first 1,000 clashes, and its `clash_count` counts them all. A clash is a pair
  of a wanted item and another shot that has it on a wanted day. Its `dates` are those of that shot's
  earliest run to hold the item on a wanted day, by first day and then by last.
- A retake begins at the first frame that it replaces, so one of frames 10 to 20 is compared with
  frame 10, and not frame 9. How it joins the frame after its last is for the supervisor to judge.
- A retake that was approved under an earlier rule stays approved, and counts like any other. One
  that's still open is judged by today's rules.
- A retake after the shot's dates needs the coordinator to book its items first, or to move the shot.
  Approving needs no reservation.
- Frames are logged in order from 1, up to 10,000 in a shot. A request's body has up to 64 KiB.
- A hold that would run past its retake's last frame gets 409 `no_more_frames` (rule 6). That comes
  after `not_logged`, but a take that's already full gets it whatever `first` is, as for one frame.
- A hold films its setup on the day of the hold (rules 2, 9 and 13). So after its other refusals, it
  gets those that logging the setup would: `not_scheduled`, `wrong_items`, `not_reserved` and then
  `item_retired`.
- A character is in a frame at most once, with a puppet and a face of that character, and at least
  one joint. A position is within 100 m of the origin on each axis, and an angle is from -360° to 360°.
- Any logged frames can be retaken, whether or not they've been approved. A retake replaces them one
  for one.
- Approving a frame again changes nothing. A frame that's been replaced no longer shows an approval.
