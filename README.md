# Doorstep Notes

An HTTP service that turns parcel drivers' private tips into approved delivery notes. It weighs
recent tips from different drivers, points out contradictions, and proposes one note for a building
when several of its doors agree. A dispatcher publishes the notes, and each driver gets a sheet of
the advice for the day's stops. NOTES.md has the exact rules.

## Running it

    stet build
    ADMIN_NAME=admin ADMIN_PASSWORD='a long password' TIME_ZONE=Europe/Berlin tmp/main

`TIME_ZONE` (default UTC) decides which day is today. `HOST` and `PORT` default to 127.0.0.1:8080,
and `DATA` to the folder data/, which holds door codes unencrypted.

In another shell, two drivers report on three doors, and the building gets a note:

```sh
api() { curl -s "127.0.0.1:8080$3" -X "$2" -H "Authorization: Bearer $1" ${4:+--json "$4"}; }
field() { python3 -c "import json, sys; print(json.load(sys.stdin)['$1'])"; }
token() { curl -s 127.0.0.1:8080/login -d "name=$1&password=a+long+password" | field token; }
hire() { api $admin POST /members '{"name":"'$1'","password":"a long password","role":"driver"}'; }

admin=$(token admin)
ann_id=$(hire ann | field id) bo_id=$(hire bo | field id)
ann=$(token ann) bo=$(token bo)

building=$(api $admin POST /places '{"street":"Elm Street","building":"12"}' | field id)
for n in 1 2 3; do
  door=$(api $admin POST /places '{"street":"Elm Street","building":"12","apartment":"'$n'"}' | field id)
  api $ann POST /places/$door/tips '{"topic":"entrance","use":"rear"}'
done
api $bo POST /places/$door/tips '{"topic":"entrance","use":"Rear"}'

api $admin GET /review   # proposes "rear" for the building
api $admin POST /places/$building/notes '{"topic":"entrance","use":"rear"}'
api $admin PUT /members/$bo_id/rounds/$(TZ=Europe/Berlin date +%F) '{"stops":["'$door'"]}'
api $bo GET /sheets/today
```

## The API

Tips, notes and dismissals all have a piece of *advice* as their body:

    {"topic": "entrance", "use": "rear"}
    {"topic": "parking", "spot": "loading_bay"}
    {"topic": "front_desk", "hours": [{"day": "mon", "from": "08:00", "to": "17:00"}]}
    {"topic": "entry", "instructions": "Code 4711"}

The other spots are `front_curb`, `opposite_curb`, `side_street`, `driveway`, `car_park` and
`garage`. Only `entry` is private. Lists take `?limit=` and `?from=`, which is the last page's `next`.
A write may carry an `Idempotency-Key`.

| For every member | |
|-|-|
| `POST /login`, `POST /logout` | Log in with `name` and `password`, for a bearer `token` |
| `PUT /password` | Change yours, with `password` and `new_password` |
| `GET /streets`, `GET /places/:id/places` | Browse the places |
| `GET /places/:id/notes` | The notes that apply there. Drivers get no entry instructions here |
| `POST /places/:id/tips` | Send a tip, which replaces your last one on that place and topic |
| `GET /tips`, `DELETE /places/:id/tips/:topic` | List your own tips, or take one back |
| `GET /sheets/today`, `GET /sheets/:date` | Your stops, and each piece of advice with the numbers of its stops |

| For dispatchers | |
|-|-|
| `POST /places` | Add or find a `street`, with an optional `building`, `entrance` and `apartment` |
| `GET /review` | Proposals and contradictions, by building or street |
| `GET /places/:id/tips` | The tips about one place, and who sent them |
| `POST /places/:id/notes` | Publish advice. The reply lists the exceptions that still override it |
| `DELETE /places/:id/notes/:topic` | Withdraw a note |
| `POST /places/:id/dismissals` | Turn down a proposal, or one side of a contradiction |
| `PUT`, `GET /members/:id/rounds/:date` | Set or read a driver's `stops`, as place ids in order |
| `POST`, `GET /members` | Add a member with `name`, `password` and `role`, or list them |
| `PUT /members/:id/disabled`, `PUT /members/:id/password` | Set their `disabled` or `password` |

## What's proved, and what's tested

Proved:
- A place's own note on a topic wins there. Otherwise the nearest note around it does, and never a
  neighbor's.
- A sheet lists for each stop exactly the advice that applies to it, apart from entry instructions,
  which it has only if it's for today. Its stops are those assigned to the caller for that date.
- The notes that a driver gets by looking up a place, and the list of their own tips, have no entry
  instructions.
- Among those who back some advice, a driver weighs as much as their freshest report of it, however
  many they made. A tip that's 90 days old is given no weight.
- Every proposal is backed by at least two different drivers. One that's lifted also has reports
  from at least three different doors inside that place.
- No route or job lets anyone but a dispatcher change a note, a round or a place, or lets anyone
  write or reword a tip in another's name. These are checked at every change too.

The tables are private to their modules, so reading other drivers' tips, or entry instructions other
than on a sheet, doesn't compile without a dispatcher's permission.

Only tested:
- That what should be proposed is proposed, including the weights and the majorities; gathering a
  building's tips; contradictions; and dismissals.
- Which spellings count as the same, which places are inside which, which date is today, and
  turning each answer into JSON.
- That drivers learn nothing of each other's tips, and the accounts and roles.
- That acknowledged changes survive races, crashes, power cuts and full disks.
- A building of 1,000 doors, and a round of 1,000 stops, with the longest texts allowed.

The limits on sizes, and a driver's quota of tips, are checked at run time.
