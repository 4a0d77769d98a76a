# Puppet Shot Continuity

An HTTP service for a stop-motion studio. Coordinators reserve puppets, sets and faces for a shot's
dates or book them for other days, animators log each frame with its continuity, and supervisors
approve frames. A retake isn't approved until it begins with the recorded continuity, and keeps each
frame's set and puppets, or carries on those that it began with. NOTES.md has the finer rules.

## Running it

    stet build
    export ADMIN_TOKEN=$(python3 -c 'import secrets; print(secrets.token_hex(24))')
    tmp/main &

| Environment variable | Meaning |
|-|-|
| `ADMIN_TOKEN` | It signs in the admin, who hands out all other tokens. The server won't start unless it has at least 16 bytes, with no white space at either end, and no line break or control character. Spaces inside it are fine |
| `TIME_ZONE` | The studio's, such as `America/Los_Angeles`. It decides what day it is, and defaults to UTC |
| `HOST`, `PORT` | Where it listens, by default 127.0.0.1 and 8080 |
| `DATA` | The folder for its data, by default `data` |

Each change is on the disk before its reply is sent. The data is also all kept in memory, where a
frame of one puppet with 40 joints takes about 4 KB.

## A retake that's refused

```sh
post() { curl -s -H "Authorization: Bearer $1" "127.0.0.1:8080$2" --json "${3:-}"; echo; }
hire() { post "$ADMIN_TOKEN" /people "$1" | sed 's/.*"token":"\([^"]*\)".*/\1/'; }
CORA=$(hire '{"name": "cora", "role": "coordinator"}')
ANI=$(hire '{"name": "ani", "role": "animator"}')
SUE=$(hire '{"name": "sue", "role": "supervisor"}')

post $CORA /items '{"tag": "forest", "kind": "set"}'
post $CORA /items '{"tag": "fox-1", "kind": "puppet", "character": "fox"}'
post $CORA /items '{"tag": "fox-2", "kind": "puppet", "character": "fox"}'
post $CORA /items '{"tag": "fox-smile", "kind": "face", "character": "fox"}'
post $CORA /shots '{"name": "chase", "dates": {"first": "2027-01-01", "last": "2099-12-31"},
  "items": ["forest", "fox-1", "fox-2", "fox-smile"]}'

FRAME='{"number": 1, "setup": {"set": "forest", "characters": {"fox": {
  "puppet": "fox-1", "face": "fox-smile", "position": {"x": 100, "y": -40.5, "z": 0},
  "facing": 90, "pose": {"head": 10, "tail": -45}}}}}'
post $ANI /shots/chase/frames "$FRAME"

post $SUE /shots/chase/retakes '{"first": 1, "last": 1}'
post $ANI /shots/chase/retakes/1/frames "$(echo "$FRAME" | sed s/fox-1/fox-2/)"
post $SUE /shots/chase/retakes/1/approve
# 409 {"error":"continuity_mismatch","message":"…","frame":1,
#      "differences":[{"what":"puppet","character":"fox","recorded":"fox-1","logged":"fox-2"}]}

post $ANI /shots/chase/retakes/1/restart
post $ANI /shots/chase/retakes/2/frames "$FRAME"
post $SUE /shots/chase/retakes/2/approve
```

## Continuity

A frame's setup names the set, and for each character the puppet, the face, a `position` in
millimeters from the set's origin, the way it's `facing` in degrees, and a `pose` that gives each
joint's angle in degrees. Numbers have up to two decimal places.

Two setups **match** if they have the same set, characters, puppets, faces and joints, each position
is within **1 mm** on each axis, and each angle is within **2°**, measured the short way around. A
difference's `what` is `set`, `character_missing`, `character_added`, `puppet`, `face`, `position`,
`facing` or `joint`.

A retake's **first frame** has to match the **recorded continuity**, which `must_match` shows. That's
the newest version of the frame that's either the original or a later frame of an approved retake. A
first frame sets no new continuity, so retakes of retakes can't creep.

Each **later frame** has to have the same set as the frame that it replaces, and the same puppet for
every character who is in both. Faces, positions, facing, poses and who is present are free there.

The exception is a set or a puppet that the retake has **kept**, which is how a look-alike is taken out
of a shot. A set is kept if it's been the set in every frame of the retake so far, from its first. A
puppet is kept if its character has had it in every one of those, so a frame without the character ends
that for the rest of the retake. A change to one that's kept isn't a difference.

A frame that's at fault can still be logged. Approving then gets 409 `continuity_mismatch`, even if
frames are still missing, with the earliest such `frame` and just that frame's `differences`. An open
retake shows the same `differences`, and that frame as `differs_at`.

## Holding a pose

A hold logs 1 to 240 frames in one request, from the next frame on, and answers with the last of them.
In a shot, each has the setup of the frame before the hold, with approved retakes cut in. In an open
retake, each has that of the retake's own latest frame. They're ordinary frames, with the hold's
animator and time, and none starts out approved.

```sh
post $ANI /shots/chase/hold '{"first": 2, "last": 48}'
```

A longer hold gets 400. With no frame to repeat, a hold gets 409 `not_logged`, and past its retake's
last frame it gets 409 `no_more_frames`. It's also refused whenever logging that setup would be, so the
shot has to have the items today, and none may be retired. A hold that's refused logs nothing.

## Bookings

A booking gives a shot some items for a run of days, inside or outside its own dates, and is shown as
`{booking, items, dates}`. Each shot numbers its bookings from 1, and never uses a number again. They
may overlap each other. Moving the shot, reserving for it and releasing from it leave them alone, and
canceling it removes them.

A shot has an item on a day if its own `items` and `dates` say so, or any of its bookings does. That
goes for clashes, for searching shots and for logging a frame, whose items may come from any mix of
those. A frame gets `not_scheduled` on a day outside them all, and otherwise `not_reserved` with the
items that the shot lacks that day.

Making or moving a booking is refused as reserving is: with `unknown_items`, then `already_reserved`,
then `item_retired`. A refusal uses no number.

```sh
post $CORA /shots/chase/bookings '{"items": ["fox-1"], "dates": {"first": "2100-01-04", "last": "2100-01-05"}}'
curl -s -H "Authorization: Bearer $ANI" \
  '127.0.0.1:8080/items?kind=puppet&character=fox&free_from=2100-01-05&free_to=2100-01-09'
# {"results":[{"tag":"fox-2","kind":"puppet","character":"fox","is_retired":false}],"next":null}
```

## Broken items

A coordinator can retire an item, and restore it later. That changes no shot or frame, and the tag
stays taken. While it's retired, making a shot with it, asking to reserve or book it, moving a shot or
a booking that lists it in its `items`, and logging or holding a frame that uses it get 409
`item_retired`, with the retired `items`, unless another refusal applies. It can still be released, its
bookings can be removed, and frames that use it can still be approved.

## Routes

Send `Authorization: Bearer TOKEN`. Anyone who is signed in may use every GET, and `/healthz` needs
no token. A list is `{"results", "next"}`, and takes `?limit=` and `?cursor=`, which is the last
page's `next`. An error is `{"error", "message"}`, with the clashes, items or differences at fault.
To retry a write safely, send it with an `Idempotency-Key` header.

| Route | Who | What it does |
|-|-|-|
| `GET /people` | | |
| `POST /people` | admin | Adds `{name, role}`, and shows their token once |
| `POST`, `DELETE /people/:name/token` | admin | Replaces or revokes their token |
| `GET /items?kind=&character=&free_from=&free_to=` | | With both dates, lists only items that aren't retired, and that no shot has on any of those days |
| `POST /items`, `DELETE /items/:tag` | coordinator | Adds `{tag, kind, character}`, or removes an item that no shot has and no frame uses |
| `POST /items/:tag/retire`, `…/restore` | coordinator | Takes an item out of use, or puts it back. Each item shows `is_retired` |
| `GET /shots?item=&day=`, `GET /shots/:name` | | Finds who has an item, or a day, or that item on that day. Bookings count, and a canceled shot has no days |
| `POST /shots` | coordinator | Adds `{name, dates, items}` |
| `POST /shots/:name/items` | coordinator | Reserves more `{items}` |
| `DELETE /shots/:name/items/:item` | coordinator | Releases one |
| `PUT /shots/:name/dates` | coordinator | Moves the shot and its own items to `{first, last}` |
| `POST /shots/:name/cancel` | coordinator | Ends the shot, frees its items and removes its bookings |
| `GET /shots/:name/bookings` | | Lists them by number |
| `POST /shots/:name/bookings` | coordinator | Books `{items, dates}`, with at least one item |
| `PUT …/bookings/:booking/dates`, `DELETE …/bookings/:booking` | coordinator | Moves one to `{first, last}`, or removes it |
| `GET /shots/:name/frames`, `…/frames/:number` | | The shot as it stands, with approved retakes cut in |
| `GET /shots/:name/original-frames` | | The shot as it was first filmed |
| `POST /shots/:name/frames` | animator | Logs the next `{number, setup}` |
| `POST /shots/:name/hold` | animator | Logs the frames `{first, last}`, each with the setup of the one before `first` |
| `POST /shots/:name/approve` | supervisor | Approves the original frames `{first, last}` |
| `GET /shots/:name/retakes`, `…/retakes/:retake` | | An open one shows what it `must_match`, and any `differences`, with `differs_at` |
| `POST /shots/:name/retakes` | animator, supervisor | Opens a retake of the frames `{first, last}` |
| `POST …/retakes/:retake/book` | coordinator | Books every item in the frames that an open retake would replace, for `{dates}` |
| `GET …/retakes/:retake/frames` | | |
| `POST …/retakes/:retake/frames` | animator | Logs the retake's next `{number, setup}` |
| `POST …/retakes/:retake/hold` | animator | Logs the retake's frames `{first, last}`, each with the setup of its latest |
| `POST …/retakes/:retake/approve` | supervisor | Cuts the retake in, or says what differs |
| `POST …/retakes/:retake/restart` | animator, supervisor | Cancels it, and opens another of the same frames |
| `POST …/retakes/:retake/cancel` | animator, supervisor | Cancels it |

## Limits

Some things are left to the crew's judgment.

- A retake is compared where it begins, which is the first frame that it replaces. Nothing compares its
  last frame with the one that follows, even a held one, so the supervisor has to judge that join.
- The service can't tell a slip from a planned change of puppet or set. So a retake that begins on a
  look-alike may carry it on, and the supervisor judges that.
- A character whom a retake brings into a frame may have any of its puppets, so one retake can take
  the fox out and the next put it back as a look-alike. The supervisor judges that.
- A freed item may go to another shot on the same day. Both can then have frames of it from that day,
  and only the second still shows the reservation.
- Retiring an item doesn't say which shots have it. Ask `GET /shots?item=` for those.
- A search ignores dates that are all blank, or misnamed. So `GET /items?from=…&to=…` lists reserved
  and retired items too.

Some mistakes can't be undone.

- A mistaken hold can't be taken back. No route removes a frame, and a retake replaces frames one for
  one, so the only way to shorten a shot is to film it again as a new one.
- A slip in a shot's frame 1 can't be corrected, since a retake there has to match it, and none can
  begin earlier.
- Nobody may overrule a mismatch. If a retake would need a puppet that's broken for good, the shot is
  filmed again as a new one.
- Any animator can cancel another's retake, and nothing records who did.

The rest are for whoever runs the server.

- The admin hands out all tokens. Nobody can sign up, or replace their own.
- Stop the server before restoring its data from a copy. If the folder is swapped while it runs, a
  change or two may still be confirmed, and won't be in the copy.
- Data from an older build is upgraded as it's opened, and that build may then refuse it. Copy the data
  folder first if you may want to go back.
- A request's body has 64 KiB at most, which is roughly 80 characters of 40 joints, and a larger one
  gets 413. Replies give every number two decimal places, so a setup that only just fitted may need
  those zeros dropped before its `must_match` is sent back.
- Each held frame is stored in full, and stays in memory for good. Other changes wait while a hold is
  saved. Holding one puppet for 240 frames takes about 10 ms. The largest setups take about 2 s and
  250 MB, even in a shot with thousands of bookings. A hold has 30 s, including its wait for other
  changes. One that runs out, as it can behind twenty of the largest, gets 503 `unavailable`, and logs
  nothing.
- Each page of free items goes through the shots and bookings. With 1,500 shots and 15,000 bookings, a
  page takes about 2 ms for one day, and 25 ms for dates that cover them all.

## What's proved, and what's tested

The proofs trust the store library to run changes one at a time, and to save each in full or not at
all. They leave out the server's limits, so a request that's proved to be accepted can still be refused
for lack of time, memory or disk space.

### Proved for every change that any route can make

These rules are also checked before each change is saved.

- No item is in two shots on one day, by their own items or by bookings. One that's freed partway
  through a day can go to another shot, so both may have frames of it from that day.
- A booking's items never change. Unless its shot is canceled, a change that moves or removes a
  booking touches nothing else. That removing takes the one that was named is only tested.
- A booking's number is never used again, and a canceled shot has no bookings.
- A reserved or booked item is in the stock, and keeps its kind and character while a shot has it.
- An item that's in a logged frame is never removed, and keeps its kind and character, so its tag
  can't be given out again.
- When a frame is logged, its shot has its set, puppets and faces on the day that's saved with it,
  and each is in the stock as a set, or as that character's puppet or face. Working out that day from
  the clock and the time zone is only tested.
- While an item is retired, no shot comes to have it on a day that it didn't, no booking is made or
  moved with it, and no frame is logged with it.
- Frames are logged in order. A retake only gains frames while it's open, and within its span.
- A retake is of frames that have been logged, and no two open retakes share a frame.
- A retake is approved only if its first frame matches the recorded continuity, as both are defined
  above. All of its frames are then cut in, and it's never reopened.
- A logged frame is never changed or removed, nor is its shot removed, and only approving a retake
  puts another frame in its place.
- Canceling a shot is final, and nothing more is logged, retaken or approved in it.
- A person keeps their name and role.
- Only the admin changes people and tokens, only coordinators change the stock, shots and bookings,
  only animators log frames, only supervisors approve, and only animators and supervisors open or
  cancel retakes. Telling who is calling is only tested.

The next five are proved of a studio that began empty and was only changed by this program. Only the
first of them is also checked before each change is saved.

- A frame that's replaced keeps its set, and the puppet of each character who stays in it, except that
  a later frame may change to one that its retake has kept. One who is taken out by one retake can
  come back as a look-alike in the next.
- If a frame's set or a character's puppet does change, the frame before it in the film has the new
  one too.
- Approving a retake doesn't change the recorded continuity at its first frame. Each of its later
  frames becomes the recorded continuity for that frame.
- While a retake is open, the frames that it covers aren't replaced or approved, and what it
  `must_match` stays the same.
- Every frame still has its shot, and its retake if it's from one. Every approval has its frame.

### Proved of single functions

Each of these is proved of one function, and not of the whole route. So it's only tested that the route
lets the right people in, passes on what they asked for, and writes the function's answer into its reply.

- **Reserving and booking.** A shot, a new booking or a moved one is saved as given if its items are
  in the stock and free on its days, and none that's asked for is retired. Otherwise it's refused,
  and nothing changes. A new booking gets its shot's next number. Which refusal comes first is only
  tested.
- **Clashes.** Every clash that's found is real, and has the dates of the earliest run that's in the
  way. All of them are found, up to 1,000. The count is exactly the number of pairs of a wanted item
  and another shot that has it on a wanted day. That no clash is listed twice is only tested.
- **Booking for a retake.** The items that are gathered are exactly those in the given frames, as the
  shot now stands. That those are the retake's frames, and that the items are then booked, is only
  tested.
- **Searching for a day.** A shot fits the search exactly when it has that day, by its own dates or a
  booking, and has the item on that day if one is given. A canceled shot never fits. Listing the shots
  that fit, paging, and searching for just an item are only tested.
- **What's free.** Items are found to be free for some days exactly when a new shot could reserve
  them for those days. Listing just those items, the other filters and paging are only tested.
- **Holding a pose.** A hold either logs all of its frames and does nothing else, or is refused and
  changes nothing. Each has exactly the setup of the frame that it repeats. In a studio that only this
  program has changed, none starts out approved. That a valid hold is accepted, which refusal comes
  first, the limit of 240 and the frames' time are only tested.
- **Approving a retake.** In a shot that isn't canceled, an open retake is approved if it has all of
  its frames, the first matches the recorded continuity, and the later ones change no set or
  puppet except to one that the retake has kept. If a frame fails that, it's refused with the earliest
  such frame and that frame's differences, and nothing changes.
- **What differs.** The list has each real difference once, and nothing else. For a later frame, those
  are just the changes to a set or a puppet that the retake hasn't kept. `recorded` is from the frame
  that the retake's is compared with, and `logged` is from the retake's. The list's order, and showing
  it in an open retake, are only tested.
- **Tokens.** A person's entry, as `GET /people` lists it, doesn't depend on which token they have.
  That no reply gives away a token, except to the admin who issues it, is only tested.

### Only tested

That's everything else, including signing in, what the routes read and reply, and that the other valid
requests are accepted. The server is compared with plain models of reserving and booking, of filming
with holds and several retakes under way, and of what a refusal lists. The tests also cover
simultaneous requests, crashes and disk faults. test/largest_inputs.py takes the longest shot, the largest setup,
the largest booking and millions of clashes through the built program, test/holds.py takes the longest
holds of the largest setups, test/booked_holds.py times holds among 2,500 bookings, and
test/free_items.py times the free list of 50,000 faces. Two scripts are run by hand. slow/refusals.py adds a
look-alike in the longest retake's last frame, and thousands of retired items, and slow/mend.py retakes
720 look-alikes out of the longest shot.
