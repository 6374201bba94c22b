# Drawbridge Opening Minutes

This HTTP service meters how long a city's drawbridges may stop road traffic. Engineers enter each
bridge's *plan*, which has its traffic, its rush-hour bans and a daily allowance of delay. Keepers ask
for openings for waiting boats, and the service charges each opening for the waiting that it adds on
the road. It allows the opening or offers a cheaper time, and says which other boats could share it.
An emergency opening is always allowed, and a boat that fits underneath never causes one.

## The charge

A charge is in vehicle-seconds, so ten cars that each wait a minute cost 600. Vehicles arrive evenly
at the flow for the time of day. None leave from the start of the raising to the end of the lowering,
and then they leave at the road's capacity. The charge is all the waiting that the opening adds until
its queue clears, rounded up.

Say that 600 vehicles an hour use a road that can carry 1,800. Five minutes at 10:00 queue 50 of them,
which are gone 150 seconds later, so the charge is 50 × 450 / 2 = 11,250. A second opening at 10:06
finds 30 still there, and costs 24,750.

Sharing an opening is usually far cheaper. Boats that go the same way pass together, in the slowest
one's time plus `boat_gap_seconds` for each of the others. The two ways take turns.

## Running it

    stet build
    ADMIN_NAME=admin ADMIN_PASSWORD='a long password' tmp/main

It listens on `HOST` and `PORT` (127.0.0.1:8080), and keeps its data in the folder `DATA` (data/).
The two `ADMIN_` settings add the first admin. The example below needs a new data folder, curl and
GNU date. In another shell, log in and enter a bridge:

    token=$(curl -s 127.0.0.1:8080/login --json '{"name":"admin","password":"a long password"}' |
      sed 's/.*"token":"\([^"]*\)".*/\1/')
    call() { to=$1; shift; curl -s -H "Authorization: Bearer $token" "127.0.0.1:8080$to" "$@"; echo; }
    first_id() { grep -o '"id":[0-9]*' | head -n 1 | cut -d : -f 2; }
    tomorrow=$(TZ=Europe/Amsterdam date -d 'tomorrow 12:00' +%F)
    at() { TZ=Europe/Amsterdam date -d "$tomorrow $1" -Iseconds; }

    call /bridges/magere -X PUT --json '{
      "name": "Magere Brug", "clearance_cm": 250, "daily_allowance": 50000,
      "raising_seconds": 60, "lowering_seconds": 60, "boat_gap_seconds": 20,
      "traffic": {"capacity_per_hour": 1800, "flows": [
        {"from": "00:00", "vehicles_per_hour": 300}, {"from": "06:00", "vehicles_per_hour": 600},
        {"from": "16:00", "vehicles_per_hour": 1200}, {"from": "19:00", "vehicles_per_hour": 300}]},
      "bans": [{"from": "16:30", "until": "18:00", "days": ["monday", "friday"]}]}'

**Book an opening.** The Jacoba gets 10:00 tomorrow, for 11,250:

    tall='"height_cm": 900, "direction": "upstream", "passage_seconds": 180'
    jacoba=$(call /bridges/magere/boats --json '{"name": "Jacoba", '"$tall"'}' | first_id)
    opening=$(call /bridges/magere/openings --json '{"boats": ['$jacoba'], "at": "'$(at 10:00)'"}' |
      first_id)
    call /bridges/magere/openings/$opening

**Take a cheaper time.** The Aleida asks for 10:02, when the bridge is still open:

    aleida=$(call /bridges/magere/boats --json '{"name": "Aleida", '"$tall"'}' | first_id)
    call /bridges/magere/openings --json '{"boats": ['$aleida'], "at": "'$(at 10:02)'"}'

The reply, which is shortened here, offers 10:05. Waiting until the queue has gone costs a third as much:

    {"decision": "refused", "reason": "bridge_busy",
     "next_time": {"start": "…T10:05:00…", "added_waiting": 33750},
     "cheaper_time": {"start": "…T10:10:00…", "added_waiting": 11250}}

To take an offer, ask again for its start:

    call /bridges/magere/openings --json '{"boats": ['$aleida'], "at": "'$(at 10:10)'"}'

**Share an opening.** A third skipper calls ahead, and can pass from 09:50 to 10:30:

    berendina=$(call /bridges/magere/boats --json '{"name": "Berendina", '"$tall"',
      "arrives": "'$(at 09:50)'", "latest": "'$(at 10:30)'"}' | first_id)
    call /bridges/magere/choices --json '{"boats": ['$berendina']}'

The choices are a new opening at 09:50 for 11,250, or joining the Jacoba for 1,550. After the join,
the day's report shows that 24,050 has been charged:

    call /bridges/magere/openings/$opening/boats --json '{"boats": ['$berendina']}'
    call /bridges/magere/days/$tomorrow

**Open for an emergency.** This starts at once, even during a ban:

    call /bridges/magere/emergencies --json '{"passage_seconds": 240, "reason": "fireboat"}'

## The API

Bodies are JSON. Times of day and dates are Dutch, and moments are RFC 3339. An error has an `error`
code and a `message`. If a list has a `next`, pass it as `?from=` for the following page. An engineer
may do all that a keeper may, and an admin all that an engineer may. [NOTES.md](NOTES.md) has the
finer rules.

| Route | Who | What it does |
|-|-|-|
| `POST /login` | anyone | Takes `name` and `password`, and returns a bearer `token` |
| `POST /logout`, `PUT /password` | keeper | The second takes `old_password` and `new_password` |
| `POST /staff`, `GET /staff` | admin | The first takes `name`, `password` and a `role`: `keeper`, `engineer` or `admin` |
| `DELETE /staff/:id` | admin | Removes anyone else, even an admin. The caller's own id gets 409 `own_account` |
| `PUT /bridges/:bridge` | engineer | Enters or replaces a bridge's plan. `:bridge` has a-z, 0-9 and - |
| `GET /bridges`, `GET /bridges/:bridge` | keeper | Lists the bridges, or shows a plan |
| `POST`, `GET /bridges/:bridge/boats` | keeper | Adds a waiting boat, which goes `upstream` or `downstream` and may have `arrives` and `latest`, or lists them |
| `PATCH /bridges/:bridge/boats/:id` | keeper | Corrects one that's waiting, or booked in an opening that hasn't begun |
| `DELETE /bridges/:bridge/boats/:id` | keeper | Removes one that has passed underneath or left |
| `POST /bridges/:bridge/openings` | keeper | Asks for an opening for `boats`, now or `at` a moment |
| `POST /bridges/:bridge/previews` | keeper | Gives the same answer, always with 200, and saves nothing |
| `POST /bridges/:bridge/choices` | keeper | Lists the ways to get `boats` through together, and saves nothing |
| `POST /bridges/:bridge/openings/:id/boats` | keeper | Asks for more `boats` to share an opening |
| `GET`, `DELETE /bridges/:bridge/openings/:id` | keeper | Shows an opening, or cancels one that hasn't begun |
| `POST /bridges/:bridge/emergencies` | keeper | Opens now for `passage_seconds`, with an optional `reason` |
| `GET /bridges/:bridge/days/:date` | keeper | Shows the day's allowance, charges and openings |

**The answer to a request for an opening** has these fields:

- `decision` is `allowed` (201, with the opening's `id`), `no_opening_needed` (200) or `refused` (409).
  A refusal's `reason` is the first that applies of `outside_boat_times`, `banned`, `bridge_busy` and
  `over_allowance`.
- `opening` has its `start`, `end`, `day`, `charge`, `vehicles_left_over`, `longest_queue` and
  `queue_clears`. Its `added_waiting` also counts what it adds to the charges of later openings.
  `could_share` lists boats that could all join it, for a total of `added_waiting_if_shared`.
- After a refusal, `next_time` is the first later opening that would be allowed, and `cheaper_time` is
  the first that also adds less waiting than the refused one. If that overlaps another opening,
  ordinary or emergency, `cheaper_time` has to add less than `next_time` instead, whatever the
  `reason`. Each is like `opening`, and is left out if there's none.
- After a refused request or preview, `join_instead` is the booked opening nearest to the time asked
  for that the boats could join, if there is one. It's shown as a `join` choice.
- `allowance_left` is for the opening's day, and `pass_underneath` lists the named boats that fit under.

**The answer to a request for choices** has `pass_underneath` and `choices`, of which the first is the
soonest and the last is the cheapest. Each has a `start`, an `end`, an `added_waiting` and a `kind`:

| `kind` | To take it |
|-|-|
| `open_now` | Ask for an opening without `at` |
| `open_later` | Ask for an opening `at` its `start` |
| `join` | Ask for the boats to share the opening that has its `id` |

**A boat's `arrives` and `latest`** are the first and the last moment at which its opening may start.

**A correction** takes any of a boat's `name`, `height_cm`, `direction`, `passage_seconds`, `arrives`
and `latest`, and keeps the rest. Only the last two may be null, which removes that limit. The reply is
the boat, with its `opening` if it's booked. That opening keeps its id and its start, and is timed and
charged again, as are later ones that its queue reaches. If it couldn't then stand, nothing changes,
and the reply is 409 with the first of these as its `error`:

| `error` | The opening would |
|-|-|
| `no_opening_needed` | have no tall boat left |
| `outside_boat_times` | start outside the boat's times |
| `banned` | run into a ban |
| `bridge_busy` | run into the next ordinary opening |
| `over_allowance` | take a day over its allowance, or further over |

The keeper can then cancel the opening, correct the boat and ask again.

**An emergency** is recorded even if some of its `reason` can't be read, as when that's in Latin-1 or
is cut inside an emoji. U+FFFD takes the place of that part. An unknown field, or a `reason` that's
neither text nor null, gets 400. Other routes read text strictly.

## Limits

- An opening can be booked up to 7 days ahead. An offer or a choice holds nothing, and can lapse just
  because time passes.
- A bridge has at most 96 flows, 50 bans and 200 boats whose opening hasn't begun, counting low ones.
  A boat's passage takes at most an hour, and an emergency's a day.
- A page has at most 200 bridges or openings, and `?limit=` asks for fewer.
- A token runs out 30 days after logging in, even if it's in use.
- A write that's repeated with the same `idempotency-key` header is never done twice, but its reply may
  differ from the first, or be out of date.
- The calendar ends in 9999, and a queue that outlasts it fails the request. That takes years of
  unbroken emergencies and then a far narrower road.

## Looking after the server

**Keep the machine's clock right,** since the service trusts it. If it's set back, the ordinary
openings after the time that it then shows count as not begun, even if they took place. A keeper can
cancel them, which refunds their charges, and a new plan times and charges them again. Emergencies
can't be canceled even then. Likewise, the days from the one that it then shows take the present
plan's allowance, and may keep it even if the clock is put forward again. Just after the clock is set
back, a join that's offered may get `too_late`.

**If an admin's account is stolen,** the thief can remove the other admins. To get back in:

1. Restart the server with a new `ADMIN_NAME` and `ADMIN_PASSWORD`. The name has to be one that nobody
   on the staff has, and that hasn't been `ADMIN_NAME` before. Otherwise no admin is added, and the
   log says so.
2. Log in, and remove the stolen account and any that the thief added. The thief can remove the new
   admin until then, so it's safest to do this where only you can reach the server.

**Someone who forgets their password** is removed and added again. If that's the only admin, add
another as in step 1.

## What's proved, and what's tested

`stet prove --thorough` checks the proofs, and `stet test --thorough --scripts` runs the tests.

**These are proved.** A calculation is proved for whatever plan, boats and openings it's given. The
last three items suppose that the store works as documented.

- A charge is exactly the added waiting, counted second by second with the cars left from earlier
  openings, and rounded up. No waiting is charged twice, even where openings overlap.
- An opening is needed only if some boat is at least as high as the clearance, and it's exactly as
  long as those boats need.
- The decision on an ordinary opening, a join or a correction allows it only if the opening suits its
  tall boats' times, is outside the bans, overlaps no other and raises no day's total past the
  allowance. A correction may overlap an emergency. If the decision is to refuse, its reason does apply.
- `next_time`, `cheaper_time` and `join_instead` would be allowed, for the waiting shown. Each is the
  first or the nearest of those on offer, as described above.
- Each choice would be allowed, for the waiting shown. Of the ways that NOTES.md says are weighed, none
  is sooner than the first choice or cheaper than the last.
- The boats in an allowed opening's `could_share` would be allowed together.
- An answer shows the decision, the start, the end and the charge that were worked out.
- The searches for offers, choices and boats that could share never run inside a write, where an
  emergency would have to wait for them.
- No ban, allowance or other opening refuses an emergency. It starts at once, lasts as long as was
  asked, and is put in the record with its reason.
- No route removes an opening that has begun by the machine's clock. Removing someone from the staff
  never takes the caller's own account.
- A correction changes no boat's id or place, no other boat's details and no opening's start at its
  bridge. One that's refused changes nothing.

**Some rules are checked on every write,** which saves nothing if it would break one. The store checks
that a day's total is the sum of its charges, and that no boat takes a day over its allowance. It
checks an ordinary opening's length, its boats' times, the bans and overlaps. It also checks that an
emergency stays on record, that an opening that has begun never gets shorter or cheaper, and that only
an engineer or an admin changes a plan. [src/state/rules.stet](src/state/rules.stet) has the full list.

**Everything else is only tested,** mostly in [src/scenes](src/scenes):

- No proof says that a route gives a calculation the right data, obeys its decision or saves its
  charges. Random bookings, joins, choices, corrections, emergencies and new plans are compared with a
  separate second-by-second model of the road.
- Tests cover the order of the reasons for a refusal, an offer's `could_share`, the other fields of a
  reply, the allowance in a report, Dutch clocks and how bodies are read.
- They show that someone who's been removed is shut out, and that an admin is always left. They also
  try races, crashes and a failing disk.
- No proof says that a request finishes in time, even an emergency. [test/run.stet](test/run.stet)
  tries the built server with 200 boats, behind a queue that lasts for five years.
