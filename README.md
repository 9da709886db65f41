# Doorstep Notes

An HTTP service that turns parcel drivers' private tips into approved delivery notes. It weighs
recent tips from different drivers, points out contradictions, and proposes one note for a building
when several of its doors agree. A dispatcher publishes the notes, and each driver gets a sheet of
the advice for the day's stops. A note is *standing*, or else *temporary*: for certain days, as during
roadworks. NOTES.md has the exact rules.

## Running it

    stet build
    ADMIN_NAME=admin ADMIN_PASSWORD='a long password' TIME_ZONE=Europe/Berlin tmp/main

`TIME_ZONE` (default UTC) decides which day is today. `HOST` and `PORT` default to 127.0.0.1:8080,
and `DATA` to the folder data/, which holds door codes unencrypted. A building has room for 4,000
doors with four tips each. Reviewing one of that size with the longest texts takes 400 MB of memory
or more, and no request may take over 2 GiB.

In another shell, two drivers report on three doors, and the building gets a note:

```sh
api() { curl -s "127.0.0.1:8080$3" -X "$2" -H "Authorization: Bearer $1" ${4:+--json "$4"}; }
field() { python3 -c "import json, sys; print(json.load(sys.stdin)['$1'])"; }
token() { curl -s 127.0.0.1:8080/login -d "name=$1&password=a+long+password" | field token; }
hire() { api $admin POST /members '{"name":"'$1'","password":"a long password","role":"driver"}'; }

admin=$(token admin)
ann_id=$(hire ann | field id) bo_id=$(hire bo | field id)
ann=$(token ann) bo=$(token bo)

building=$(api $admin POST /places '{"street":"Elm Street","building":"12"}' | field id)
for n in 1 2 3; do
  door=$(api $admin POST /places '{"street":"Elm Street","building":"12","apartment":"'$n'"}' | field id)
  api $ann POST /places/$door/tips '{"topic":"entrance","use":"rear"}'
done
api $bo POST /places/$door/tips '{"topic":"entrance","use":"Rear"}'

api $admin GET /review   # proposes "rear" for the building
api $admin POST /places/$building/notes '{"topic":"entrance","use":"rear"}'
api $admin PUT /members/$bo_id/rounds/$(TZ=Europe/Berlin date +%F) '{"stops":["'$door'"]}'
api $bo GET /sheets/today
```

## The API

Tips, notes and dismissals all have a piece of *advice* as their body:

    {"topic": "entrance", "use": "rear"}
    {"topic": "parking", "spot": "loading_bay"}
    {"topic": "front_desk", "hours": [{"day": "mon", "from": "08:00", "to": "17:00"}]}
    {"topic": "entry", "instructions": "Code 4711"}

The other spots are `front_curb`, `opposite_curb`, `side_street`, `driveway`, `car_park` and
`garage`. Only `entry` is private. Lists take `?limit=` and `?from=`, which is the last page's `next`.
A write may carry an `Idempotency-Key`. A temporary note's body also has its days, which are both
included:

    {"advice": {"topic": "parking", "spot": "side_street"},
     "first_day": "2027-04-05", "last_day": "2027-04-09"}

In your list of tips, `note_says` is `"same"` if a tip agrees with the standing note that now applies
at its place, and `"different"` if it doesn't. It's left out if there's no such note. A driver's entry
tip has it only while its place is one of their stops today and no temporary code applies there, so
guessing finds no code that isn't on their sheet.

Two names of places are the same if they differ only in:
- case, extra spaces, or how an accent was typed;
- spaces between a digit and a letter, so "12A" is "12 A" and "B4" is "b 4";
- i, ı, I and İ, which are one letter;
- characters that can't be seen, such as U+200B, U+200E and control characters.

Other spaces count, so "1 2" isn't "12" and "Park Way" isn't "Parkway". So do accents, punctuation and
abbreviations. The last three rules are only for places, and not for advice: the entrances "12A" and
"12 A" contradict each other. A new name, entrance or entry instruction with nothing to see gets 400.
Places that were saved as two stay two, and each is found by its old spelling.

| For every member | |
|-|-|
| `POST /login`, `POST /logout` | Log in with `name` and `password`, for a bearer `token` |
| `PUT /password` | Change yours, with `password` and `new_password` |
| `GET /streets`, `GET /places/:id/places` | Browse the places |
| `GET /places/:id/notes` | The notes that apply there today, with `last_day` on a temporary one. Drivers get no entry instructions here |
| `POST /places/:id/tips` | Send a tip, which replaces your last one on that place and topic |
| `GET /tips`, `DELETE /places/:id/tips/:topic` | List your own tips, with what the `note_says`, or take one back |
| `GET /sheets/today`, `GET /sheets/:date` | Your stops, and each piece of advice for that date with the numbers of its stops. A stop's `temporary` has the `topic` and `last_day` of each temporary note that applies there |

| For dispatchers | |
|-|-|
| `POST /places` | Add or find a `street`, with an optional `building`, `entrance` and `apartment` |
| `GET /review` | `proposals`, `contradictions` and `disputes`, by building or street. A dispute has a `place`, the `temporary_note` that applies there today, and the `tips` against it. One that's too large to review has `"too_large": true` and empty lists |
| `GET /places/:id/tips` | The tips about one place, and who sent them |
| `POST /places/:id/notes` | Publish a standing note. The reply has the standing `exceptions` that still override it, and the `temporary_notes` on that topic, there or further inside, that haven't ended |
| `DELETE /places/:id/notes/:topic` | Withdraw a standing note |
| `POST /places/:id/temporary-notes` | Publish advice for certain days, up to 365 days ahead. The reply has its `id`, and the same exceptions |
| `GET /temporary-notes`, `DELETE /temporary-notes/:id` | List those that haven't ended, or cancel one |
| `POST /places/:id/dismissals` | Turn down a proposal, or one side of a contradiction |
| `PUT`, `GET /members/:id/rounds/:date` | Set or read a driver's `stops`, as place ids in order. A round is kept until 90 days after its date |
| `POST`, `GET /members` | Add a member with `name`, `password` and `role`, or list them |
| `PUT /members/:id/disabled`, `PUT /members/:id/password` | Set their `disabled` or `password` |

## What's proved, and what's tested

NOTES.md explains the words used here, such as *door*, *lifted* and *dismissed*, and
`stet prove --list-claims` prints the claims themselves. The proofs share three gaps:
- They take the store and the server library on trust. A rule marked † also assumes that the store,
  when asked for its rows from some place on, starts at the right one. That's tested, on awkward names.
- They don't promise that a request succeeds. A very large one can fail, and then saves nothing. What
  they say of the review leaves out a building or street that's listed as too large.
- Most are about the function that works out an answer or makes a change. That a route hands it the
  place, driver, date and advice that were sent, and sends back its answer, is mostly only tested.

### Proved

Notes and sheets
- For a date and a topic, a place's own note wins there, and its temporary one if it has both (†).
  Otherwise the nearest note around it does, and never a neighbor's.
- Looking up a place finds just the notes that win there today, but no entry instructions for a driver.
- Publishing or withdrawing a standing note leaves every other note as it was.
- A sheet has the caller's stops for that date, in order, or none if it's 90 days ago or more.
- A sheet gives each stop exactly the advice that applies there on that date, and marks just what's
  temporary. It lists no advice twice, and leaves out entry instructions unless it's today's.

Temporary notes
- A sheet or a lookup never gives one for a day outside its dates, or once its last day is past.
- Publishing one changes no other note. Its days are refused just when they're out of range, or
  another note at that place and on that topic has one of them (†).
- Cancelling removes just the one with that id, unless it has ended.
- A new tip counts for its place unless it's an *echo*: it repeats the temporary note that applies
  there today, and the standing advice is different or missing.
- Publishing one that starts today dismisses just the tips for its advice that it turns into echoes,
  and only where today's advice has changed. One that starts later dismisses none. Neither brings a
  dismissed tip back (†).
- A building's or a street's review has every tip there that disputes one, with that note (†), and
  its disputes have no other tips. Their order, and that there's one for each place and topic, are
  only tested.

Entry instructions and tips
- A sheet has entry instructions only if it's today's, and only those that apply today at the
  caller's own stops. "Today" is the depot's date when the request read the clock.
- A driver's sheet, for any date, gives away nothing about any tip. Of entry notes, it can only tell
  of those that apply today at one of their stops today (†).
- A driver's lookup of a place gives away nothing about any tip or entry note, even if it's refused.
- Each item in a driver's list of tips is a tip of their own. It shows neither entry instructions nor
  whether the tip was dismissed. That the list has all of their tips is only tested.
- An item's `note_says` is `same` just when the standing advice at its place equals the tip, and
  `different` just when it's other advice. But a driver's entry tip never has it unless its place is
  their stop today, and no temporary code applies there today.
- Whatever a driver guesses, `note_says` tells nothing of any entry note, or any temporary note,
  beyond what's on their sheet for today.
- Listing tips changes no tip and no note.

Proposals and contradictions, for which a note is always a standing one
- Every proposal has two drivers or more. Each has a tip that says just that, about that place or,
  unless it's a street, a door inside it. The tip is under 90 days old, and isn't dismissed for that
  place.
- A tip weighs 3, 2 or 1 by its age. A driver adds to the weight of some advice only once, by their
  freshest tip. Advice *leads* at a place just when it weighs at least twice as much as all the rest.
- Advice that's proposed on a place's own tips leads there. Lifted advice leads at three doors or
  more, and at two thirds of the doors that have tips and a say. This counts doors and not drivers, so
  one driver's tips may decide any number of them.
- Those counts miss no tip on that topic that's under 90 days old and isn't dismissed for its own
  place (†). So a tip that's dismissed only for the building still counts at its door.
- Where a note applies, a door that gets different advice has no say. It's counted neither for nor
  against, in a proposal or a contradiction for that place. That it never keeps one from being listed
  is only tested.
- Nothing is lifted to a street, or proposed where it already applies.
- Weighing and lifting find any advice that has enough support. That the dispatcher is then shown a
  proposal for it is only tested.
- Every contradiction has two sides. If a tip that counts disagrees with another at its place, or with
  the note there, that place has a contradiction (†). That it has one for each such topic is only
  tested. So is finding one between a place and the advice that its doors share.
- Publishing or withdrawing a note never stops a tip about another place from counting there, unless
  the advice there has changed (†).
- At that note's place and inside it, tips for the old advice are dismissed just where it applied and
  no longer does. Publishing also dismisses the tips that disagree, for the note's own place. No
  other tips there are dismissed (†).
- A dismissal stops just the tips that it picks, for that place and further out (†). That it picks
  those with the advice that the dispatcher sent is only tested.

Old rounds and ended notes
- Looking up a round gives the stops that were set, or none once its date is 90 days ago or more.
- Only a dispatcher can remove a round before then, or a temporary note before it has ended. Both go
  by the depot's date, and are checked at every change too.
- The searches for old rounds and ended notes find all of them and no others. That the service runs
  them at startup and every minute, and deletes what they find, is only tested.

Changes
- Only a dispatcher can publish or withdraw a note, add a place or assign a stop. Nobody can write or
  reword a tip from another account. These are checked at every change too. A dispatcher can still
  reset a driver's password, and then log in as them.
- No saved place is changed or removed, whatever address is added. That's checked at every change too.
- Every note is stored under its own topic. The proofs about lookups and secrets rely on that.

The tables are private to their modules, so reading other drivers' tips, or entry instructions other
than on a sheet, takes a dispatcher's permission. package.stet says which modules may use the reads
that need none.

### Only tested
- That a driver's other replies, such as those to writes, and the order and paging of their tips,
  give nothing away. Each route is tried in two worlds that differ in an entry note or a tip. How
  long a reply takes isn't checked at all.
- That the review lists exactly what NOTES.md says, against a plain model. That covers the rule
  about one entrance, leaving out repeats, and that a temporary note dismisses nothing when it
  starts, ends or is cancelled.
- The `exceptions` and `temporary_notes` in the reply to publishing, the list of temporary notes, the
  order of a stop's marks, and which refusal comes first.
- That publishing, cancelling and sending a tip go by today's date.
- That the review's pages reach every building, and show the right drivers, weights, doors and sides
  of a contradiction or a dispute.
- That a lookup's reply shows the notes that were found, and the addresses and JSON in every reply.
- That setting a round that's too old is refused, and that the dispatcher's view of a round goes by
  today's date.
- Which spellings count as the same or as blank, and which saved place each finds.
- That tips and notes are tidied before they're saved, and reading `TIME_ZONE`.
- Accounts and roles, and that signing in finds the right member.
- That acknowledged changes survive races, crashes, power cuts and full disks.
- Which buildings are too large to review, and that they're listed as such.
- A building of 4,000 doors with four tips each, a round of 1,000 stops and a year of one-day notes,
  with the longest texts allowed. slow/towers.py, which the gate doesn't run, tries larger and odder
  buildings.

### Checked at run time
The limits on sizes, and a driver's quota of tips.
