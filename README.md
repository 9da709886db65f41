# Doorstep Notes

Parcel drivers learn which entrance works, where to park, when the front desk is staffed and how to
get in. Doorstep Notes is an HTTP service that passes this on to the next driver.

Drivers send private *tips* about a street, a building, an entrance or an apartment. The service
weighs the recent ones, and gives the dispatcher a *review*. That proposes advice on which drivers
agree, for a whole building if several of its doors agree, and points out where tips disagree. The
dispatcher then publishes *notes*, and each driver gets a *sheet* with the advice for the day's
stops.

A note also applies to everything inside its place, unless a nearer note says otherwise. It's either
*standing*, and stays until it's withdrawn, or *temporary*, for certain days such as those of
roadworks. NOTES.md has the finer rules.

## Running it

Build the server and start it:

    stet build
    ADMIN_NAME=admin ADMIN_PASSWORD='a long password' TIME_ZONE=Europe/Berlin tmp/main

`TIME_ZONE` is the depot's, and decides which day is today. It defaults to UTC. `HOST` and `PORT`
default to 127.0.0.1 and 8080. `DATA` defaults to the folder data/, which holds door codes
unencrypted. A request may use up to 2 GiB of memory, and reviewing a building of 4,000 doors with
the longest texts takes 400 MB or more.

Then run this in another Bash shell, which needs curl and Python 3. Two drivers report the rear
entrance at three flats, the dispatcher publishes it for the building, and Bo is sent to a fourth
flat.

```sh
api() { curl -s "127.0.0.1:8080$3" -X "$2" -H "Authorization: Bearer $1" ${4:+--json "$4"}; }
field() { python3 -c "import json, sys; print(json.load(sys.stdin)['$1'])"; }
token() { curl -s 127.0.0.1:8080/login -d "name=$1&password=a+long+password" | field token; }
hire() { api $admin POST /members '{"name":"'$1'","password":"a long password","role":"driver"}'; }
flat() { api $admin POST /places '{"street":"Elm Street","building":"12","apartment":"'$1'"}'; }

admin=$(token admin)
ann_id=$(hire ann | field id) bo_id=$(hire bo | field id)
ann=$(token ann) bo=$(token bo)
building=$(api $admin POST /places '{"street":"Elm Street","building":"12"}' | field id)

rear='{"topic":"entrance","use":"rear"}'
for n in 1 2 3; do api $ann POST /places/$(flat $n | field id)/tips $rear; done
api $bo POST /places/$(flat 3 | field id)/tips $rear

api $admin GET /review; echo   # This proposes "rear" for the building.
api $admin POST /places/$building/notes $rear > /dev/null

today=$(TZ=Europe/Berlin date +%F)
api $admin PUT /members/$bo_id/rounds/$today '{"stops":["'$(flat 4 | field id)'"]}' > /dev/null
api $bo GET /sheets/today; echo
```

The last line prints Bo's sheet, which is spaced out here. It tells him to use the rear entrance at
stop 1, though nobody has reported on that flat. Your date and id will differ.

```json
{"date": "2027-04-01",
 "stops": [{"number": 1,
            "place": {"id": "0664a0c1f3b27e5d49a8c06b71d2e934", "level": "apartment",
                      "address": {"street": "Elm Street", "building": "12", "apartment": "4"}},
            "temporary": []}],
 "notes": [{"advice": {"topic": "entrance", "use": "rear"}, "stops": [1]}]}
```

## The API

Tips, notes and dismissals all have a piece of *advice* as their body, on one of four topics:

    {"topic": "entrance", "use": "rear"}
    {"topic": "parking", "spot": "loading_bay"}
    {"topic": "front_desk", "hours": [{"day": "mon", "from": "08:00", "to": "17:00"}]}
    {"topic": "entry", "instructions": "Code 4711"}

The other spots are `front_curb`, `opposite_curb`, `side_street`, `driveway`, `car_park` and
`garage`. Entry instructions are private, so a driver gets them only on today's sheet. A temporary
note's body also has its first and last days at the depot, which are both included:

    {"advice": {"topic": "parking", "spot": "side_street"},
     "first_day": "2027-04-05", "last_day": "2027-04-09"}

A list takes `?limit=`, from 1 to 200, and `?from=`, which is the last page's `next`. A write may
carry an `Idempotency-Key`, so that it's safe to send again.

| For every member | |
|-|-|
| `POST /login`, `POST /logout` | Log in with `name` and `password` to get a bearer `token`, or log out. |
| `PUT /password` | Change your password, with `password` and `new_password`. |
| `GET /streets`, `GET /places/:id/places` | Browse the places. |
| `GET /places/:id/notes` | Look up the notes that apply there today. A temporary one has its `last_day`. |
| `POST /places/:id/tips` | Send a tip, which replaces your last one on that place and topic. |
| `GET /tips`, `DELETE /places/:id/tips/:topic` | List your own tips, or take one back. |
| `GET /sheets/today`, `GET /sheets/:date` | Get your stops, and each piece of advice with the numbers of its stops. A stop's `temporary` has the `topic` and `last_day` of each temporary note that applies there. |

| For dispatchers | |
|-|-|
| `POST /places` | Add or find a `street`, with an optional `building`, `entrance` and `apartment`. |
| `GET /review` | List the `proposals`, `contradictions` and `disputes` of each building or street that has any. |
| `GET /places/:id/tips` | List the tips about one place, and who sent them. |
| `POST /places/:id/notes` | Publish a standing note. The reply has the standing notes further inside, as `exceptions`, and the `temporary_notes` on that topic, there or further inside, that haven't ended. |
| `DELETE /places/:id/notes/:topic` | Withdraw a standing note. |
| `POST /places/:id/temporary-notes` | Publish a temporary note, up to 365 days ahead. The reply has its `id`, and the same `exceptions`. |
| `GET /temporary-notes`, `DELETE /temporary-notes/:id` | List the temporary notes that haven't ended, or cancel one. |
| `POST /places/:id/dismissals` | *Dismiss* some advice, so that the tips for it stop counting for that place. |
| `PUT`, `GET /members/:id/rounds/:date` | Set or read a driver's *round*, whose `stops` are place ids in order. |
| `POST`, `GET /members` | Add a member with `name`, `password` and `role`, or list the members. |
| `PUT /members/:id/disabled`, `PUT /members/:id/password` | Set a member's `disabled` or `password`. |

**The review.** A *proposal* is advice that has enough support to become a standing note. A
*contradiction* is a place whose tips disagree with each other, with what its doors agree on, or
with its standing note. A *dispute* has a `place`, the `temporary_note` that applies there today,
and the `tips` that have gone against it on one of its days, since it was published. A building or
street that's too large to review is listed with `"too_large": true` and empty lists.

**Your own tips.** In your list, `note_says` is `"same"` if a tip agrees with the standing note that
now applies at its place, and `"different"` if it doesn't. It's left out if there's no such note. A
driver's entry tip has it only while that very place is one of their stops today and no temporary
code applies there, so guessing finds no code that isn't on their sheet.

**Names of places.** Two names are the same place if they differ only in:
- case, extra spaces, or how an accent was typed;
- spaces between a digit and a letter, so "12A" is "12 A" and "B4" is "b 4";
- i, ı, I and İ, which are one letter;
- characters that can't be seen, such as U+200B, U+200E and control characters.

Other spaces count, so "1 2" isn't "12" and "Park Way" isn't "Parkway". So do accents, punctuation
and abbreviations. The last three rules are only for places, so as advice the entrances "12A" and
"12 A" contradict each other. A new name, entrance or entry instruction with nothing to see gets
400.

## What's proved, and what's only tested

`stet prove` checks the proofs, `stet prove --list-claims` prints exactly what they say, and
`stet test --scripts` runs the tests.

These things are proved:
- **Sheets.** A sheet has the driver's stops in order, and gives each just the advice that applies
  there on that date, with nothing said twice. The nearest note wins, and a temporary one is never
  given outside its days.
- **Secrets.** A sheet has entry instructions only for the driver's own stops today. Neither a
  sheet, nor looking up a place, nor `note_says` tells a driver any more about them. A driver's list
  of tips has only their own, and its `note_says` is right.
- **Proposals.** Each has two drivers or more, whose tips say just that, are under 90 days old and
  haven't been dismissed for that place. A driver's repeats add no weight. Advice that comes from a
  building's doors has at least three of them behind it, and two thirds of those that count.
- **Disagreements.** A place has a contradiction if a tip that counts there disagrees with another
  there, or with its standing note. The disputes have every tip that disputes a temporary note, and
  no others. This leaves out a building or street that's too large to review.
- **Decisions.** Publishing, withdrawing or cancelling a note changes no other note. Publishing or
  withdrawing one never stops a tip about another place from counting there, unless the advice there
  has changed. Temporary notes at one place and on one topic never overlap.
- **Who may change what.** Only a dispatcher can publish a note, add a place or assign a stop, or
  remove a note or a round before its time. Nobody can write or reword another account's tip, and no
  place is ever changed or removed. The server also checks these at every change.

The proofs take Stet's store and server library on trust, including that the store finds the right
row to start a search from, which is tested. They don't promise that a request succeeds. Most are
about the function that works out an answer or makes a change.

These things are only tested:
- Routes hand those functions the place, driver, date and advice that were sent, and send back the
  right JSON, pages and refusals.
- The review shows every proposal and contradiction that it should, with the right drivers and
  weights, and in the right order. Its contents are compared with a plain model of the rules.
- A driver's other replies give nothing away, and their list of tips is complete. How long a reply
  takes isn't checked at all.
- Names are matched, and advice is tidied, as these pages say.
- Accounts and roles work, old data is deleted on time, and the limits on sizes and tips are
  enforced.
- What the service has acknowledged survives races, crashes, power cuts and full disks.
- There's room for a building of 4,000 doors with four tips each, a round of 1,000 stops and a year
  of one-day notes, and a building that's too large to review is listed as such. slow/towers.py,
  which is run by hand, tries larger and odder buildings.
