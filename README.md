# Puppet Shot Continuity

This is an HTTP service for a stop-motion studio, where several shots are filmed at once, a frame at a
time, from one stock of puppets, sets and replacement faces. It does two jobs.

- **It keeps an item from being in two shots at once.** Coordinators reserve items for a shot's dates,
  and are refused if another shot has any of them on one of those days.
- **It keeps a retake from making the film jump.** With each frame, an animator logs its *continuity*:
  the set, and each character's puppet, face, position and pose. A *retake* films some of those frames
  again. A supervisor can't approve it until it begins with the continuity that was recorded there, and
  a refusal says what differs.

## Trying it

Paste this whole example into bash, in the project's folder. It needs `stet`, `python3` and curl 7.82 or
later, and keeps its data in a temporary folder.

```bash
# Build and start the server, and wait until it answers.
stet build
export ADMIN_TOKEN=$(python3 -c 'import secrets; print(secrets.token_hex(24))')
DEMO=$(mktemp -d)
DATA=$DEMO/data tmp/main >"$DEMO/log" 2>&1 &
SERVER=$!
URL=http://127.0.0.1:${PORT:-8080}
curl -fs --retry 30 --retry-delay 1 --retry-all-errors -o /dev/null "$URL/healthz" || cat "$DEMO/log"

# The admin adds a coordinator, an animator and a supervisor, who each get a token.
post() { curl -s -H "Authorization: Bearer $1" "$URL$2" --json "${3:-}"; echo; }
hire() { post "$ADMIN_TOKEN" /people "$1" | sed 's/.*"token":"\([^"]*\)".*/\1/'; }
CORA=$(hire '{"name": "cora", "role": "coordinator"}')
ANI=$(hire '{"name": "ani", "role": "animator"}')
SUE=$(hire '{"name": "sue", "role": "supervisor"}')

# The coordinator stocks a set, two look-alike foxes and a face, and reserves them for a shot.
post "$CORA" /items '{"tag": "forest", "kind": "set"}'
post "$CORA" /items '{"tag": "fox-1", "kind": "puppet", "character": "fox"}'
post "$CORA" /items '{"tag": "fox-2", "kind": "puppet", "character": "fox"}'
post "$CORA" /items '{"tag": "fox-smile", "kind": "face", "character": "fox"}'
post "$CORA" /shots '{"name": "chase", "dates": {"first": "2000-01-01", "last": "2099-12-31"},
  "items": ["forest", "fox-1", "fox-2", "fox-smile"]}'

# A second shot asks for fox-1 on one of those days, and is refused with already_reserved.
post "$CORA" /shots '{"name": "nap", "dates": {"first": "2030-05-01", "last": "2030-05-01"},
  "items": ["fox-1"]}'

# The animator logs frame 1 with fox-1, and holds that pose up to frame 48.
FRAME='{"number": 1, "setup": {"set": "forest", "characters": {"fox": {
  "puppet": "fox-1", "face": "fox-smile", "position": {"x": 100, "y": -40.5, "z": 0},
  "facing": 90, "pose": {"head": 10, "tail": -45}}}}}'
post "$ANI" /shots/chase/frames "$FRAME"
post "$ANI" /shots/chase/hold '{"first": 2, "last": 48}'

# The supervisor asks for a retake of frame 1, and the animator films it with the wrong fox.
post "$SUE" /shots/chase/retakes '{"first": 1, "last": 1}'
post "$ANI" /shots/chase/retakes/1/frames "${FRAME/fox-1/fox-2}"

# Approving it is refused with continuity_mismatch, and this difference:
# {"what":"puppet","character":"fox","recorded":"fox-1","logged":"fox-2"}
post "$SUE" /shots/chase/retakes/1/approve

# The animator starts again with the right fox, and that retake is approved.
post "$ANI" /shots/chase/retakes/1/restart
post "$ANI" /shots/chase/retakes/2/frames "$FRAME"
post "$SUE" /shots/chase/retakes/2/approve

# Stop the server.
kill "$SERVER"
```

The last reply is `{"retake":2,"frames":{"first":1,"last":1},"status":"approved","frames_logged":1}`.

## Running it

`stet build` writes the server to tmp/main, which takes its settings from the environment.

| Environment variable | Meaning |
|-|-|
| `ADMIN_TOKEN` | It signs in the admin, who hands out all other tokens. The server won't start unless it has at least 16 bytes, with no white space at either end, and no line break or control character. Spaces inside it are fine |
| `TIME_ZONE` | The studio's, such as `America/Los_Angeles`. It decides what day it is, and defaults to UTC |
| `HOST`, `PORT` | Where it listens, by default 127.0.0.1 and 8080 |
| `DATA` | The folder for its data, by default `data` |

Each change is on the disk before its reply is sent. The data is also all kept in memory, where a
frame of one puppet with 40 joints takes about 4 KB.

## Continuity

A frame's setup names the set, and for each character the puppet, the face, a `position` in
millimeters from the set's origin, the way it's `facing` in degrees, and a `pose` that gives each
joint's angle in degrees. Numbers have up to two decimal places.

Two setups **match** if they have the same set, characters, puppets, faces and joints, each position
is within **1 mm** on each axis, and each angle is within **2°**, measured the short way around. A
difference's `what` is `set`, `character_missing`, `character_added`, `puppet`, `face`, `position`,
`facing` or `joint`.

A retake's **first frame** has to match the **recorded continuity**, which `must_match` shows. That's
the newest version of the frame that's either the original or a later frame of an approved retake. A
first frame sets no new continuity, so retakes of retakes can't creep.

Each **later frame** has to have the same set as the frame that it replaces, and the same puppet for
every character who is in both. Faces, positions, facing, poses and who is present are free there.

The exception is a set or a puppet that the retake has **kept**, which is how a look-alike is taken out
of a shot. A set is kept if it's been the set in every frame of the retake so far, from its first. A
puppet is kept if its character has had it in every one of those, so a frame without the character ends
that for the rest of the retake. A change to one that's kept isn't a difference.

A frame that's at fault can still be logged. Approving then gets 409 `continuity_mismatch`, even if
frames are still missing, with the earliest such `frame` and just that frame's `differences`. An open
retake shows the same `differences`, and that frame as `differs_at`.

## Holding a pose

A hold logs 1 to 240 frames in one request, from the next frame on, and answers with the last of them.
In a shot, each has the setup of the frame before the hold, with approved retakes cut in. In an open
retake, each has that of the retake's own latest frame. They're ordinary frames, with the hold's
animator and time, and none starts out approved.

A longer hold gets 400. With no frame to repeat, a hold gets 409 `not_logged`, and past its retake's
last frame it gets 409 `no_more_frames`. It's also refused whenever logging that setup would be, so the
shot has to have the items today, and none may be retired. A hold that's refused logs nothing.

## Bookings

A booking gives a shot some items for some days, inside or outside its own dates, and is shown as
`{booking, items, dates}`. Each shot numbers its bookings from 1, and never uses a number again. They
may overlap each other. Moving the shot, reserving for it and releasing from it leave them alone, and
canceling it removes them.

A shot has an item on a day if its own `items` and `dates` say so, or any of its bookings does. That
goes for clashes, for searching shots and for logging a frame, whose items may come from any mix of
those. A frame gets `not_scheduled` on a day outside them all, and otherwise `not_reserved` with the
items that the shot lacks that day.

Making or moving a booking is refused as reserving is: with `unknown_items`, then `already_reserved`,
then `item_retired`. A refusal uses no number. To find a fox that can be booked, ask for
`/items?kind=puppet&character=fox&free_from=2100-01-05&free_to=2100-01-09`.

## Broken items

A coordinator can retire an item, and restore it later. That changes no shot or frame, and the tag
stays taken. While it's retired, making a shot with it, asking to reserve or book it, moving a shot or
a booking that lists it in its `items`, and logging or holding a frame that uses it get 409
`item_retired`, with the retired `items`, unless another refusal applies. It can still be released, its
bookings can be removed, and frames that use it can still be approved.

## Routes

Send `Authorization: Bearer TOKEN`. Anyone who is signed in may use every GET, and `/healthz` needs
no token. A list is `{"results", "next"}`, and takes `?limit=` and `?cursor=`, which is the last
page's `next`. An error is `{"error", "message"}`, with the clashes, items or differences at fault.
To retry a write safely, send it with an `Idempotency-Key` header. NOTES.md has the finer rules.

| Route | Who | What it does |
|-|-|-|
| `GET /people` | | Lists everyone, with their roles |
| `POST /people` | admin | Adds `{name, role}`, and shows their token once |
| `POST`, `DELETE /people/:name/token` | admin | Replaces or revokes their token |
| `GET /items?kind=&character=&free_from=&free_to=` | | With both dates, lists only items that aren't retired, and that no shot has on any of those days |
| `POST /items`, `DELETE /items/:tag` | coordinator | Adds `{tag, kind, character}`, or removes an item that no shot has and no frame uses |
| `POST /items/:tag/retire`, `…/restore` | coordinator | Takes an item out of use, or puts it back. Each item shows `is_retired` |
| `GET /shots?item=&day=`, `GET /shots/:name` | | Finds who has an item, or a day, or that item on that day. Bookings count, and a canceled shot has no days |
| `POST /shots` | coordinator | Adds `{name, dates, items}` |
| `POST /shots/:name/items` | coordinator | Reserves more `{items}` |
| `DELETE /shots/:name/items/:item` | coordinator | Releases one |
| `PUT /shots/:name/dates` | coordinator | Moves the shot and its own items to `{first, last}` |
| `POST /shots/:name/cancel` | coordinator | Ends the shot, frees its items and removes its bookings |
| `GET /shots/:name/bookings` | | Lists them by number |
| `POST /shots/:name/bookings` | coordinator | Books `{items, dates}`, with at least one item |
| `PUT …/bookings/:booking/dates`, `DELETE …/bookings/:booking` | coordinator | Moves one to `{first, last}`, or removes it |
| `GET /shots/:name/frames`, `…/frames/:number` | | The shot as it stands, with approved retakes cut in |
| `GET /shots/:name/original-frames` | | The shot as it was first filmed |
| `POST /shots/:name/frames` | animator | Logs the next `{number, setup}` |
| `POST /shots/:name/hold` | animator | Logs the frames `{first, last}`, each with the setup of the one before `first` |
| `POST /shots/:name/approve` | supervisor | Approves the original frames `{first, last}` |
| `GET /shots/:name/retakes`, `…/retakes/:retake` | | An open one shows what it `must_match`, and any `differences`, with `differs_at` |
| `POST /shots/:name/retakes` | animator, supervisor | Opens a retake of the frames `{first, last}` |
| `POST …/retakes/:retake/book` | coordinator | Books every item in the frames that an open retake would replace, for `{dates}` |
| `GET …/retakes/:retake/frames` | | Lists the retake's own frames |
| `POST …/retakes/:retake/frames` | animator | Logs the retake's next `{number, setup}` |
| `POST …/retakes/:retake/hold` | animator | Logs the retake's frames `{first, last}`, each with the setup of its latest |
| `POST …/retakes/:retake/approve` | supervisor | Cuts the retake in, or says what differs |
| `POST …/retakes/:retake/restart` | animator, supervisor | Cancels it, and opens another of the same frames |
| `POST …/retakes/:retake/cancel` | animator, supervisor | Cancels it |

## Limits

Some things are left to the crew's judgment.

- A retake is compared where it begins, which is the first frame that it replaces. Nothing compares its
  last frame with the one that follows, even a held one, so the supervisor has to judge that join.
- The service can't tell a slip from a planned change of puppet or set. So a retake that begins on a
  look-alike may carry it on, and the supervisor judges that.
- A character whom a retake brings into a frame may have any of its puppets, so one retake can take
  the fox out and the next put it back as a look-alike. The supervisor judges that.
- A freed item may go to another shot on the same day. Both can then have frames of it from that day,
  and only the second still shows the reservation.
- Retiring an item doesn't say which shots have it. Ask `GET /shots?item=` for those.
- A search ignores dates that are all blank, or misnamed. So `GET /items?from=…&to=…` lists reserved
  and retired items too.

Some mistakes can't be undone.

- A mistaken hold can't be taken back. No route removes a frame, and a retake replaces frames one for
  one, so the only way to shorten a shot is to film it again as a new one.
- A slip in a shot's frame 1 can't be corrected, since a retake there has to match it, and none can
  begin earlier.
- Nobody may overrule a mismatch. If a retake would need a puppet that's broken for good, the shot is
  filmed again as a new one.
- Any animator can cancel another's retake, and nothing records who did.

The rest are for whoever runs the server.

- The admin hands out all tokens. Nobody can sign up, or replace their own.
- Stop the server before restoring its data from a copy. If the folder is swapped while it runs, a
  change or two may still be confirmed, and won't be in the copy.
- Data from an older build is upgraded as it's opened, and that build may then refuse it. Copy the data
  folder first if you may want to go back.
- A request's body has 64 KiB at most, which is roughly 80 characters of 40 joints, and a larger one
  gets 413. Replies give every number two decimal places, so a setup that only just fitted may need
  those zeros dropped before its `must_match` is sent back.
- Each held frame is stored in full, and stays in memory for good. Other changes wait while a hold is
  saved. Holding one puppet for 240 frames takes about 10 ms. The largest setups take about 2 s and
  250 MB, even in a shot with thousands of bookings. A hold has 30 s, including its wait for other
  changes. One that runs out, as it can behind twenty of the largest, gets 503 `unavailable`, and logs
  nothing.
- Each page of free items goes through the shots and bookings. With 1,500 shots and 15,000 bookings, a
  page takes about 2 ms for one day, and 25 ms for dates that cover them all.

## What's proved, and what's tested

**Both main promises are proved,** for every change that any route can make. No item is in two shots on
one day, and no retake is approved unless it begins with the recorded continuity. So are the rules on
who may change what, and that a logged frame is never lost. **Signing in, and what the routes read and
reply, are only tested.**

The proofs trust the store library to run changes one at a time, and to save each in full or not at
all. A request that's proved to be accepted can still be refused for lack of time, memory or disk space.

These are also proved of every change, and checked again before it's saved:

- A reserved, booked or filmed item stays in the stock, with its kind and character. A retired one is
  never newly reserved, booked or filmed.
- A booking keeps its items, and its number is never used again. Unless its shot is canceled, moving or
  removing it changes nothing else.
- Frames are logged in order, with items that the shot has on the day that's saved with them, each used
  as what it is. Working out that day is only tested.
- A logged frame never changes, and only approving a retake puts another in its place.
- A retake is of logged frames that no other open retake has. It only gains frames while it's open and
  within its span, is cut in whole, and is never reopened.
- Canceling a shot is final. It then has no bookings, and nothing more is logged, retaken or approved.
- A person keeps their name and role, and each kind of change is made only by the roles that may.

In a studio that began empty and that only this program has changed, it's also proved that a retake
changes a frame's set or puppet only to one that it has kept, which is then in the frame before too.
What an open retake has to match stays the same. Once it's approved, its later frames become the
recorded continuity, and its first doesn't. No frame loses its shot or its retake.

Each of the following is proved of one function. That its route passes on the request and the answer is
only tested.

| Job | What's proved | What's only tested |
|-|-|-|
| Reserving and booking | It's saved as asked if its items are in the stock and no other shot has them then, and none that's asked for is retired. Otherwise nothing changes | Which refusal comes first |
| Listing clashes | Each is real and has the earliest dates, all are found up to 1,000, and the count is exact | That none is listed twice |
| Booking for a retake | The items that are gathered are exactly those in the given frames | That those are the retake's frames |
| Searching | A shot fits a search for a day exactly when it has that day, and any given item on it. Items are free exactly when a new shot could reserve them | Listing just those, the other filters and paging |
| Holding a pose | It logs all of its frames with exactly the repeated setup, or changes nothing. In a studio as above, none starts out approved | That a valid hold is accepted, and its time. The limit of 240 is checked on every request |
| Approving a retake | In a shot that isn't canceled, a complete open retake with no frame at fault is approved. One with such a frame is refused with the earliest, listing each of its differences, as defined above, once and nothing else | The list's order, and showing it in an open retake |
| Listing people | A person's entry doesn't depend on which token they have | That no other reply gives a token away |

The tests compare the server with plain models of reserving, of filming and of what a refusal lists.
They also cover simultaneous requests, crashes and disk faults. The scripts in test/ take the largest
inputs through the built program, and time long holds and the list of free items. To run all of that:

    stet prove --thorough
    stet test --thorough --scripts

The two scripts in slow/ try still larger cases, and are run by hand, as test/harness.py says.
