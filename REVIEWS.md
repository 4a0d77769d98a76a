# Reviews

## 2027-01-07, at e40e936 (after holds were added)

One minor bug was found, at a size that no studio is likely to reach. Nothing lost data, panicked,
put an item in two shots or approved a retake that didn't match.

### What was tried

All of it was on the built program.

- About 43,000 random steps of logging, holding, retaking, approving, booking for a retake, releasing
  and retiring, with restarts. They all agreed with a model that was written for this review.
- The edges of a hold, odd numbers, dates, paths and cursors, strangers, wrong roles, repeats with and
  without an `Idempotency-Key`, two time zones, and README.md's examples.
- 32 holds at once, and 32 callers asking for one set by reserving, booking and moving. One won each.
- Killing the server 12 times during a run of holds, a full memory, a second server on the same data,
  and a journal cut short. Each hold was logged in full or not at all, and the last two won't start.
- Data saved by two earlier versions, f1272f4 and 5374681.
- Holding, booking and retaking shots of 10,000 frames with up to 600 characters, and 3.65 million
  clashes among shots that all have bookings.

### Bugs

**1. Minor: a slow hold isn't refused when or how README.md says.**

- **Input.** A shot has a set, and a puppet and a face for each of 600 characters. Its frame 1 has them
  all, with one joint each. It has N bookings for today, each of all 1,201 items. An animator sends
  `POST /shots/:name/hold` with `{"first": 2, "last": 241}`.
- **Right answer.** README.md's limits say that other changes wait while a hold is saved, and that "a
  hold that needs over 30 s gets 422". So a quicker one should get 201, and a slower one 422.
- **What it did.** With N = 1,200, the hold alone takes 20 s and gets 201. If a coordinator is adding
  items meanwhile, one of those waits 10 s, and the hold gets 503 `unavailable`, "it can't be done now",
  after 25 s. With N = 2,500 or 4,000 and no other caller, it gets that 503 after 30 s, and not 422. A
  503 invites a retry, which holds up the other writers again. None of the refused holds logged a frame.

### Gaps for the owner to decide

Each was seen, and follows the rules as they're written.

1. **A mistaken hold can't be taken back.** Typing `"last": 240` for 24 adds 216 frames for good. No
   route removes a frame, and a retake replaces them one for one. Filming the shot again as a new one
   is the only way to shorten it.
2. **A retake can leave a jump before held frames.** A retake of frames 5 to 6 was open, with `x` 300 in
   frame 6. Holding the shot's frames 7 to 8 repeated the old frame 6. The retake was then approved with
   no warning, and frames 5 to 8 had `x` 0, 300, 0 and 0. A retake that ends inside a hold does the same.
   The owner has left that join to the supervisor, but that was before there were holds.
3. **Two retakes can swap in a look-alike.** One retake of frames 1 to 2 took the fox out of frame 2, and
   the next put it back as `fox-2`. Both were approved, so `fox-1` in frame 1 is followed by `fox-2`.
4. **Small requests can fill the memory for good.** Each held frame is stored in full, and never removed.
   42 holds of 80 characters with 40 joints took 3 GB. Once the memory is full, holds get 507 or 503.
5. **A search with blank or misnamed dates lists everything.** `GET /items?free_from=&free_to=`, as an
   empty form would send it, and `?from=…&to=…` both get 200 with reserved and retired items too.
   Reserving one of those is still refused.
6. **A hold of 241 frames doesn't say what's wrong.** It gets its 400, but the message is just "a value
   is invalid", with no field and no mention of 240.

Two more limits behave as README.md says, and the owner has already settled them. A puppet that's freed
can be filmed in two shots on one day, and the `must_match` of a very large setup gets 413 if it's sent
back as it came.

## 2027-01-07, at 22fd251 (a second look at the same code)

One minor bug was found, which only slows a studio with tens of thousands of items. Nothing panicked,
put an item in two shots, approved a retake that didn't match or lost data in normal use. The first
review's bug wasn't tried again, and the code hasn't changed since.

### What was tried

All of it was on the built program, in places that the first review doesn't list.

- A feature film's stock: 100,000 faces, 1,500 shots and 15,000 bookings, with 64 searches at once, and
  one shot that has every face. The free items for one day agreed with a list worked out separately.
- 5,000 open retakes in one shot. Approving a retake of 10,000 frames with 600 characters took 0.5 s.
- Frames with a joint or a character given twice, nulls, unknown fields, and bodies that are cut short or
  sent twice over. Each got 400.
- 300 races of holding, logging, approving and restarting one retake, and 300 of removing, retiring,
  booking and reserving one item. 24 copies of a booking under one `Idempotency-Key` made one booking, and
  16 replacements of a token at once left one that works.
- Repeats from another person and with a revoked token, 3,000 wrong tokens, 15 odd admin tokens and 13
  spellings of `TIME_ZONE`. The three tokens that were looked for weren't in the log or the data.
- 14 kills and stops during writes that keep the journal being rewritten, a restart with the memory full,
  and a journal that can't grow and then can. Every frame that got 201 was kept, and a token could be
  revoked while the memory or the journal was full.
- The data folder reached by a link, and moved, removed, replaced or cut short while in use. The link
  works, and the others stop the writes with 503. One or two frames may still get 201 first. If the folder
  was swapped for a copy, those aren't in the copy, so stop the server before restoring one.

### Bugs

**1. Minor: listing the free items of a large stock takes minutes where a second would do.**

- **Input.** The stock has 100,000 faces, as a feature with printed faces can, and there are no shots. A
  caller follows `next` through `GET /items?kind=face&free_from=2027-01-07&free_to=2027-01-07`.
- **Right answer.** The 100,000 faces in a second or two. The same list without the dates takes 1 s, and
  README.md gives no limit on the stock.
- **What it did.** It listed them all, in 105 s. Twice the stock takes four times as long: 0.3 s for 5,000
  faces, 6.5 s for 25,000 and 27 s for 50,000. With `limit=200`, 100,000 take 27 s and 150,000 take 62 s.
  Among the 1,500 shots above, it took 80 s to list 80,790. One page takes only about 50 ms, so a search
  for a free puppet is still quick.

### Gaps for the owner to decide

Each was seen, and follows the rules as they're written. The numbers go on from the first review's.

7. **A retake that takes out a look-alike is refused.** Frames 1 to 3 were logged with the fox's puppet,
   its look-alike and its puppet again. Nothing warned of that, and they were approved. A retake of 1 to 3
   with the right puppet throughout got `continuity_mismatch` at frame 2, asking for the look-alike. It
   could be mended by gap 3, with one retake that leaves the fox out of frame 2 and another that puts it
   back. So closing gap 3 would take that way out too.
8. **A typing mistake in a shot's frame 1 is there for good.** It was logged with `x` 1000 for 100. A retake
   with 100 was refused, and no retake can begin earlier or set a new continuity there.
9. **Any animator can throw away another's finished retake.** A supervisor opened it, one animator logged
   all of its frames, and a second canceled it. It can't be reopened or restarted, so its frames have to be
   logged again in a new one, and it doesn't show who canceled it.
10. **Retiring an item doesn't say who was counting on it.** A shot three weeks away had the puppet. Neither
    the reply nor the shot showed a problem. The coordinator has to think of asking `GET /shots?item=`.
11. **A search for a day lists canceled shots.** `GET /shots?day=` found one, with `is_canceled` true and no
    items, though the shot no longer has that day.
