# Reviews

## 2027-01-07, at e40e936 (after holds were added)

One minor bug was found, at a size that no studio is likely to reach. Nothing lost data, panicked,
put an item in two shots or approved a retake that didn't match.

### What was tried

All of it was on the built program.

- About 43,000 random steps of logging, holding, retaking, approving, booking for a retake, releasing
  and retiring, with restarts. They all agreed with a model that was written for this review.
- The edges of a hold, odd numbers, dates, paths and cursors, strangers, wrong roles, repeats with and
  without an `Idempotency-Key`, two time zones, and README.md's examples.
- 32 holds at once, and 32 callers asking for one set by reserving, booking and moving. One won each.
- Killing the server 12 times during a run of holds, a full memory, a second server on the same data,
  and a journal cut short. Each hold was logged in full or not at all, and the last two won't start.
- Data saved by two earlier versions, f1272f4 and 5374681.
- Holding, booking and retaking shots of 10,000 frames with up to 600 characters, and 3.65 million
  clashes among shots that all have bookings.

### Bugs

**1. Minor: a slow hold isn't refused when or how README.md says.**

- **Input.** A shot has a set, and a puppet and a face for each of 600 characters. Its frame 1 has them
  all, with one joint each. It has N bookings for today, each of all 1,201 items. An animator sends
  `POST /shots/:name/hold` with `{"first": 2, "last": 241}`.
- **Right answer.** README.md's limits say that other changes wait while a hold is saved, and that "a
  hold that needs over 30 s gets 422". So a quicker one should get 201, and a slower one 422.
- **What it did.** With N = 1,200, the hold alone takes 20 s and gets 201. If a coordinator is adding
  items meanwhile, one of those waits 10 s, and the hold gets 503 `unavailable`, "it can't be done now",
  after 25 s. With N = 2,500 or 4,000 and no other caller, it gets that 503 after 30 s, and not 422. A
  503 invites a retry, which holds up the other writers again. None of the refused holds logged a frame.

### Gaps for the owner to decide

Each was seen, and follows the rules as they're written.

1. **A mistaken hold can't be taken back.** Typing `"last": 240` for 24 adds 216 frames for good. No
   route removes a frame, and a retake replaces them one for one. Filming the shot again as a new one
   is the only way to shorten it.
2. **A retake can leave a jump before held frames.** A retake of frames 5 to 6 was open, with `x` 300 in
   frame 6. Holding the shot's frames 7 to 8 repeated the old frame 6. The retake was then approved with
   no warning, and frames 5 to 8 had `x` 0, 300, 0 and 0. A retake that ends inside a hold does the same.
   The owner has left that join to the supervisor, but that was before there were holds.
3. **Two retakes can swap in a look-alike.** One retake of frames 1 to 2 took the fox out of frame 2, and
   the next put it back as `fox-2`. Both were approved, so `fox-1` in frame 1 is followed by `fox-2`.
4. **Small requests can fill the memory for good.** Each held frame is stored in full, and never removed.
   42 holds of 80 characters with 40 joints took 3 GB. Once the memory is full, holds get 507 or 503.
5. **A search with blank or misnamed dates lists everything.** `GET /items?free_from=&free_to=`, as an
   empty form would send it, and `?from=…&to=…` both get 200 with reserved and retired items too.
   Reserving one of those is still refused.
6. **A hold of 241 frames doesn't say what's wrong.** It gets its 400, but the message is just "a value
   is invalid", with no field and no mention of 240.

Two more limits behave as README.md says, and the owner has already settled them. A puppet that's freed
can be filmed in two shots on one day, and the `must_match` of a very large setup gets 413 if it's sent
back as it came.
