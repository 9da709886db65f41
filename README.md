# Doorstep Notes

An HTTP service that turns parcel drivers' private tips into approved delivery notes. It weighs
recent tips from different drivers, points out contradictions, and proposes one note for a building
when several of its doors agree. A dispatcher publishes the notes, and each driver gets a sheet of
the advice for the day's stops. A note is *standing*, or else *temporary*: for certain days, as during
roadworks. NOTES.md has the exact rules.

## Running it

    stet build
    ADMIN_NAME=admin ADMIN_PASSWORD='a long password' TIME_ZONE=Europe/Berlin tmp/main

`TIME_ZONE` (default UTC) decides which day is today. `HOST` and `PORT` default to 127.0.0.1:8080,
and `DATA` to the folder data/, which holds door codes unencrypted.

In another shell, two drivers report on three doors, and the building gets a note:

```sh
api() { curl -s "127.0.0.1:8080$3" -X "$2" -H "Authorization: Bearer $1" ${4:+--json "$4"}; }
field() { python3 -c "import json, sys; print(json.load(sys.stdin)['$1'])"; }
token() { curl -s 127.0.0.1:8080/login -d "name=$1&password=a+long+password" | field token; }
hire() { api $admin POST /members '{"name":"'$1'","password":"a long password","role":"driver"}'; }

admin=$(token admin)
ann_id=$(hire ann | field id) bo_id=$(hire bo | field id)
ann=$(token ann) bo=$(token bo)

building=$(api $admin POST /places '{"street":"Elm Street","building":"12"}' | field id)
for n in 1 2 3; do
  door=$(api $admin POST /places '{"street":"Elm Street","building":"12","apartment":"'$n'"}' | field id)
  api $ann POST /places/$door/tips '{"topic":"entrance","use":"rear"}'
done
api $bo POST /places/$door/tips '{"topic":"entrance","use":"Rear"}'

api $admin GET /review   # proposes "rear" for the building
api $admin POST /places/$building/notes '{"topic":"entrance","use":"rear"}'
api $admin PUT /members/$bo_id/rounds/$(TZ=Europe/Berlin date +%F) '{"stops":["'$door'"]}'
api $bo GET /sheets/today
```

## The API

Tips, notes and dismissals all have a piece of *advice* as their body:

    {"topic": "entrance", "use": "rear"}
    {"topic": "parking", "spot": "loading_bay"}
    {"topic": "front_desk", "hours": [{"day": "mon", "from": "08:00", "to": "17:00"}]}
    {"topic": "entry", "instructions": "Code 4711"}

The other spots are `front_curb`, `opposite_curb`, `side_street`, `driveway`, `car_park` and
`garage`. Only `entry` is private. Lists take `?limit=` and `?from=`, which is the last page's `next`.
A write may carry an `Idempotency-Key`. A temporary note's body also has its days, which are both
included:

    {"advice": {"topic": "parking", "spot": "side_street"},
     "first_day": "2027-04-05", "last_day": "2027-04-09"}

In your list of tips, `note_says` is `"same"` if a tip agrees with the standing note that now applies
at its place, and `"different"` if it doesn't. It's left out if there's no such note. So that nobody
can find a code by guessing, a driver's entry tip has it only while its place is one of their stops
today.

| For every member | |
|-|-|
| `POST /login`, `POST /logout` | Log in with `name` and `password`, for a bearer `token` |
| `PUT /password` | Change yours, with `password` and `new_password` |
| `GET /streets`, `GET /places/:id/places` | Browse the places |
| `GET /places/:id/notes` | The notes that apply there today, with `last_day` on a temporary one. Drivers get no entry instructions here |
| `POST /places/:id/tips` | Send a tip, which replaces your last one on that place and topic |
| `GET /tips`, `DELETE /places/:id/tips/:topic` | List your own tips, with what the `note_says`, or take one back |
| `GET /sheets/today`, `GET /sheets/:date` | Your stops, and each piece of advice for that date with the numbers of its stops. A stop's `temporary` has the `topic` and `last_day` of each temporary note that applies there |

| For dispatchers | |
|-|-|
| `POST /places` | Add or find a `street`, with an optional `building`, `entrance` and `apartment` |
| `GET /review` | Proposals and contradictions, by building or street |
| `GET /places/:id/tips` | The tips about one place, and who sent them |
| `POST /places/:id/notes` | Publish a standing note. The reply lists the standing exceptions that still override it |
| `DELETE /places/:id/notes/:topic` | Withdraw a standing note |
| `POST /places/:id/temporary-notes` | Publish advice for certain days, up to 365 days ahead. The reply has its `id`, and the same exceptions |
| `GET /temporary-notes`, `DELETE /temporary-notes/:id` | List those that haven't ended, or cancel one |
| `POST /places/:id/dismissals` | Turn down a proposal, or one side of a contradiction |
| `PUT`, `GET /members/:id/rounds/:date` | Set or read a driver's `stops`, as place ids in order. A round is kept until 90 days after its date |
| `POST`, `GET /members` | Add a member with `name`, `password` and `role`, or list them |
| `PUT /members/:id/disabled`, `PUT /members/:id/password` | Set their `disabled` or `password` |

## What's proved, and what's tested

The proofs are about calls that return, and take the store and the server library on trust.
`stet prove --list-claims` prints the claims themselves.

### Proved

Notes and sheets
- For a date and a topic, a place's own note wins there, and its temporary one if it has both.
  Otherwise the nearest note around it does, and never a neighbor's. Looking up a place finds just
  those notes for today, less the entry instructions for a driver. No temporary note is missed (†).
- Publishing or withdrawing a standing note leaves every other note as it was.
- A sheet lists with each stop's number exactly the advice that applies there on its date, less the
  entry instructions on other days, and no advice twice. Each stop is marked with just the temporary
  notes among those. The stops are the caller's for that date, or none if it's 90 days ago or more.

Temporary notes
- A sheet or a lookup never gives one for a day outside its dates, or once its last day is past.
- Publishing one changes no standing note, and no other temporary one. It's refused just when its
  days are out of range, or it shares one with another at that place and topic (†).
- Cancelling removes the one with that id, unless it has ended, and no other.
- A tip counts for its place when it's sent, unless it's an echo: it says the same as the temporary
  note that applies there today, and the standing advice doesn't.
- Publishing one that starts today dismisses just the tips for its advice that it makes echoes, whose
  places' advice has changed. One that starts later dismisses none, and neither brings any back (†).
- Nothing but a dispatcher's change removes one before it has ended in the depot's zone. This is
  checked at every change too.
- The search for ended ones finds all of them and no others. That the service runs it by itself, at
  startup and every minute, and deletes what it finds, is only tested.

Entry instructions and tips
- A sheet has entry instructions only if it's today's, and only those that apply today at the
  caller's own stops. "Today" is the date in the depot's zone at a time that the same request read
  off the clock.
- Nothing in a driver's sheet, for any date, depends on any tip, or on an entry note that isn't for
  today at or around one of their stops today. Nothing in their lookup of a place, or its refusal,
  depends on any tip or entry note. That one temporary note never hides another rests on (†).
- Each item in a driver's list of tips comes from a tip of their own, and has no entry instructions.
  It doesn't show whether the tip was dismissed. That the list has all of their tips is only tested.
- An item's `note_says` is `same` just when the standing advice at its place equals the tip, and
  `different` just when it's other advice. The one exception is a driver's entry tip about a place that
  isn't their stop today, which never has it.
- Whatever a driver guesses, `note_says` doesn't depend on any temporary note, or on an entry note
  that isn't at or around one of their stops today.
- Listing tips only reads the store, so it changes no tip and no note.

The review, in which a note is always a standing one
- Every proposal has two drivers or more. Each has a stored tip that says just that, about that
  place or a door in it, in that building, under 90 days old and not dismissed for that place.
- A tip weighs 3, 2 or 1 by its age, and a driver adds to the weight of some advice once, at their
  freshest. Advice leads at a place exactly when it weighs at least twice as much as all the rest.
- A proposal on a place's own tips leads there. One that's lifted leads at three doors or more, and
  at two thirds of the doors that have tips and a say. Both are counted on one topic, among the
  building's recent, undismissed tips, and all of those are counted (†). Lifting counts doors and not
  drivers, so one driver's tips may decide any number of the doors.
- Where a note applies, a door that gets different advice has no say. It's not among the agreeing or
  the dissenting doors, and adds no driver or weight, in a proposal or a contradiction for that place.
  That it never keeps one from being listed is only tested.
- Nothing is lifted to a street, or proposed where it already applies.
- Weighing and lifting find any advice that has enough support. That the dispatcher is then shown a
  proposal for it is only tested.
- Every contradiction has two sides. A tip that counts, and that disagrees with another at its place
  or with the note there, always gets that place listed (†).
- Publishing or withdrawing a note never stops a tip about another place from counting there, unless
  the advice there has changed. At the note's place and inside it, the tips that stop counting are
  just those for the advice that the place had or inherited, where that no longer applies, and those
  that disagree with the new note, for its own place (†).
- A dismissal stops just the tips that it picks, for that place and further out (†). That it picks
  those with the advice that the dispatcher sent is only tested.

Old rounds
- Looking up a round gives no stops once its date is 90 days or more before today, and until then
  gives those that were set.
- Nothing but a dispatcher's change removes a round before it's 90 days old in the depot's zone. This
  is checked at every change too.
- The search for old rounds finds all of them and no others. That the service runs it by itself, at
  startup and every minute, and deletes what it finds, is only tested.

Changes
- No route or job lets anyone but a dispatcher change a note or a place or assign a stop, or lets
  anyone write or reword a tip from another account. These are checked at every change too. A
  dispatcher can still reset a driver's password, and then log in as them.
- Every note is stored under its own topic. The proofs about lookups and secrets rely on that.

† These hold if the store's walk from a place starts where it says it does. The prover can't show
that for keys like ours, so it's tested, on awkward names.

The tables are private to their modules, so reading other drivers' tips, or entry instructions other
than on a sheet, takes a dispatcher's permission. package.stet says which modules may use the reads
that need none.

### Only tested
- That a driver's other replies, such as those to writes, and the order and paging of their tips,
  give nothing away. Each route is tried in two worlds that differ in an entry note or a tip. How
  long a reply takes isn't checked at all.
- That the review lists exactly what NOTES.md says, against a plain model. That covers the rule
  about one entrance, leaving out repeats, and that a temporary note dismisses nothing when it
  starts, ends or is cancelled.
- The list of temporary notes, the order of a stop's marks, which refusal comes first, and that
  publishing, cancelling and sending a tip go by today's date.
- That the review's pages reach every building, and the names, weights and addresses in replies.
- That a write is applied to the place, driver and date that it names, and that each route sends the
  reply that was worked out for it, as JSON.
- That setting a round that's too old is refused, and that the dispatcher's view of a round goes by
  today's date.
- Which spellings count as the same, that tips and notes are tidied before they're saved, and reading
  `TIME_ZONE`.
- Accounts and roles, and that signing in finds the right member.
- That acknowledged changes survive races, crashes, power cuts and full disks.
- A building of 1,000 doors, a round of 1,000 stops and a year of one-day notes, with the longest
  texts allowed.

### Checked at run time
The limits on sizes, and a driver's quota of tips.
