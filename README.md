# Drawbridge Opening Minutes

An HTTP service that meters how long each of a city's drawbridges may stop road traffic. Engineers
enter a bridge's traffic, bans and daily allowance. Keepers ask for openings for waiting boats, and
the service charges each one for the waiting that it adds, in vehicle-seconds. It allows the opening
or offers a cheaper time, and says which other boats could share it. For a skipper who calls ahead,
it lists the sensible ways through, from the soonest to the cheapest.

## Running it

    stet build
    ADMIN_NAME=admin ADMIN_PASSWORD='a long password' tmp/main

It listens on `HOST` and `PORT` (127.0.0.1:8080), and keeps its data in the folder `DATA` (data/).
The two `ADMIN_` settings add the first admin. In another shell:

    token=$(curl -s 127.0.0.1:8080/login --json '{"name":"admin","password":"a long password"}' |
      sed 's/.*"token":"\([^"]*\)".*/\1/')
    call() { to=$1; shift; curl -s -H "Authorization: Bearer $token" "127.0.0.1:8080$to" "$@"; echo; }

    call /bridges/magere -X PUT --json '{
      "name": "Magere Brug", "clearance_cm": 250, "daily_allowance": 50000,
      "raising_seconds": 60, "lowering_seconds": 60, "boat_gap_seconds": 20,
      "traffic": {"capacity_per_hour": 1800, "flows": [
        {"from": "00:00", "vehicles_per_hour": 300}, {"from": "06:00", "vehicles_per_hour": 600},
        {"from": "16:00", "vehicles_per_hour": 1200}, {"from": "19:00", "vehicles_per_hour": 300}]},
      "bans": [{"from": "16:30", "until": "18:00", "days": ["monday", "friday"]}]}'
    call /bridges/magere/boats --json \
      '{"name": "Jacoba", "height_cm": 900, "direction": "upstream", "passage_seconds": 180}'
    call /bridges/magere/openings --json '{"boats": [1]}'
    call /bridges/magere/emergencies --json '{"passage_seconds": 240, "reason": "fireboat"}'
    call /bridges/magere/days/$(TZ=Europe/Amsterdam date +%F)

**From a skipper's call to a booking.** Say that an opening is booked for 10:00 tomorrow. Then another
skipper calls: "I'm there at 09:50, and must be through by 10:30."

    tomorrow() { TZ=Europe/Amsterdam date -d "tomorrow $1" -Iseconds; }
    tall='"height_cm": 900, "direction": "upstream", "passage_seconds": 180'
    call /bridges/magere/boats --json '{"name": "Aleida", '"$tall"'}'
    call /bridges/magere/openings --json '{"boats": [4], "at": "'$(tomorrow 10:00)'"}'

    call /bridges/magere/boats --json '{"name": "Berendina", '"$tall"',
      "arrives": "'$(tomorrow 09:50)'", "latest": "'$(tomorrow 10:30)'"}'
    call /bridges/magere/choices --json '{"boats": [6]}'

Use the ids that your replies give. The skipper can go at once, or wait ten minutes and cost the road
far less:

    {"choices": [
      {"kind": "open_later", "start": "…T09:50:00+01:00", "end": "…T09:55:00+01:00", "added_waiting": 11250},
      {"kind": "join", "id": 5, "start": "…T10:00:00+01:00", "end": "…T10:05:20+01:00", "added_waiting": 1550}
    ], "pass_underneath": []}

The keeper takes the second:

    call /bridges/magere/openings/5/boats --json '{"boats": [6]}'

If the skipper calls back to say that they're towing, the keeper corrects the boat. It stays in its
opening, which now ends at 10:06:20:

    call /bridges/magere/boats/6 -X PATCH --json '{"passage_seconds": 240}'

**If an admin's account is stolen,** the thief can remove the other admins. To get back in:

1. Restart the server with a new `ADMIN_NAME` and `ADMIN_PASSWORD`. The name has to be one that nobody
   on the staff has, and that hasn't been `ADMIN_NAME` before. Otherwise no admin is added, and the
   log says so.
2. Log in with those, and find the stolen account's id in `GET /staff`.
3. Remove it with `DELETE /staff/:id`, along with any accounts that the thief added. The thief can
   remove the new admin until then, so it's safest to do this where only you can reach the server.

**Someone who forgets their password** is removed and added again. If that's the only admin, add
another as in step 1.

**Keep the machine's clock right,** since the service trusts it. If it's set back, the ordinary
openings after the time that it then shows count as not begun, even if they took place. A keeper can
cancel them, which takes them off the record and refunds their charges, and a new plan times and
charges them again. Emergencies can't be canceled even then. Likewise, the days from the one that it
then shows count as not ended, and take the present plan's allowance. They may keep that even if the
clock is then put forward again. Just after the clock is set back, a join that's offered may get
`too_late`.

## The charge

Vehicles arrive evenly at the flow for the time of day. None leave from the start of the raising to
the end of the lowering, and then they leave at the road's capacity. The charge is the waiting with
the opening less the waiting without it, until the queue clears, rounded up to a whole
vehicle-second. Above, five minutes at 10:00 queue 50 vehicles, which are gone 150 seconds later, so
the charge is 50 × 450 / 2 = 11,250. The same opening at 10:06 then finds 30 left, and costs 24,750.

Boats that go the same way pass together, in the slowest one's time plus `boat_gap_seconds` for each
of the others. The two ways take turns.

## The API

Bodies are JSON. Times of day and dates are Dutch, and moments are RFC 3339. An engineer may do all
that a keeper may, and an admin all that an engineer may. A write that's repeated with the same
`idempotency-key` header is never done twice, but its reply may differ from the first, or be out of
date. A token runs out 30 days after logging in, even if it's in use.

| Route | Who | What it does |
|-|-|-|
| `POST /login` | anyone | Takes `name` and `password`, and returns a bearer `token` |
| `POST /logout`, `PUT /password` | keeper | The second takes `old_password` and `new_password` |
| `POST /staff`, `GET /staff` | admin | The first takes `name`, `password` and a `role`: `keeper`, `engineer` or `admin` |
| `DELETE /staff/:id` | admin | Removes anyone else, even an admin. The caller's own id gets 409 `own_account` |
| `PUT /bridges/:bridge` | engineer | Enters or replaces a bridge's plan. `:bridge` has a-z, 0-9 and - |
| `GET /bridges`, `GET /bridges/:bridge` | keeper | Lists the bridges, or shows a plan |
| `POST`, `GET /bridges/:bridge/boats` | keeper | Adds a waiting boat, which goes `upstream` or `downstream` and may have `arrives` and `latest`, or lists them |
| `PATCH /bridges/:bridge/boats/:id` | keeper | Corrects one that's waiting, or booked in an opening that hasn't begun |
| `DELETE /bridges/:bridge/boats/:id` | keeper | Removes one that has passed underneath or left |
| `POST /bridges/:bridge/openings` | keeper | Asks for an opening for `boats`, now or `at` a moment |
| `POST /bridges/:bridge/previews` | keeper | Gives the same answer, always with 200, and saves nothing |
| `POST /bridges/:bridge/choices` | keeper | Lists the ways to get `boats` through together, and saves nothing |
| `POST /bridges/:bridge/openings/:id/boats` | keeper | Asks for more `boats` to share an opening |
| `GET`, `DELETE /bridges/:bridge/openings/:id` | keeper | Shows an opening, or cancels one that hasn't begun |
| `POST /bridges/:bridge/emergencies` | keeper | Opens now for `passage_seconds`, with an optional `reason` |
| `GET /bridges/:bridge/days/:date` | keeper | Shows the day's allowance, charges and openings |

If a list has a `next`, pass it as `?from=` for the following page. An error has an `error` code and
a `message`. The answer to a request for an opening has:

- `decision`: `allowed` (201, with the opening's `id`), `no_opening_needed` (200) or `refused` (409,
  with a `reason`: `outside_boat_times`, `banned`, `bridge_busy` or `over_allowance`).
- `opening`: its `start`, `end`, `day`, `charge`, `vehicles_left_over`, `longest_queue` and
  `queue_clears`. `added_waiting` also counts what it adds to the charges of later openings.
  `could_share` lists boats that could all join it, for a total of `added_waiting_if_shared`.
- `next_time` and `cheaper_time`, after a refusal: the first later opening that would be allowed,
  and the first that also adds less waiting than the refused one. If that overlaps another opening,
  ordinary or emergency, `cheaper_time` has to add less than `next_time` instead, whatever the `reason`.
  Each is like `opening`, and is left out if there's none. To take one, ask again `at` its `start`.
- `join_instead`, after a refused request or preview: the booked opening nearest to the time asked for
  that the boats could join, as a `join` choice. It's left out if there's none.
- `allowance_left` for the opening's day, and `pass_underneath`, the named boats that fit under.

An emergency is recorded even if some of its `reason` can't be read, as when that's in Latin-1 or is
cut inside an emoji. U+FFFD takes the place of that part. An unknown field, or a `reason` that's neither
text nor null, gets 400. Other routes read text strictly.

A boat's `arrives` and `latest` are the first and the last moment at which its opening may start.

A correction takes any of a boat's `name`, `height_cm`, `direction`, `passage_seconds`, `arrives` and
`latest`, and keeps the rest. Only the last two may be null, which removes that limit. The reply is
the boat, with its `opening` if it's booked. That opening keeps its id and its start, and is timed and
charged again, as are later ones that its queue reaches. If it couldn't then stand, nothing changes,
and the reply is 409 with the first of these as its `error`:

| `error` | The opening would |
|-|-|
| `no_opening_needed` | have no tall boat left |
| `outside_boat_times` | start outside the boat's times |
| `banned` | run into a ban |
| `bridge_busy` | run into the next ordinary opening |
| `over_allowance` | take a day over its allowance, or further over |

The keeper can then cancel the opening, correct the boat and ask again.

The answer to a request for choices has `pass_underneath` and `choices`, of which the first is the
soonest and the last is the cheapest. Each has a `start`, an `end`, an `added_waiting` and a `kind`:

| `kind` | To take it |
|-|-|
| `open_now` | Ask for an opening without `at` |
| `open_later` | Ask for an opening `at` its `start` |
| `join` | Ask for the boats to share the opening that has its `id` |

[NOTES.md](NOTES.md) has the finer rules.

## What's proved, and what's tested

The numbers are those of the rules in [NOTES.md](NOTES.md).

**Proved about the calculations.** Each is given a plan, some boats and a *schedule*: the bridge's
coming openings, the queue that's left before them and the days' totals.

- (1) A charge is exactly the added waiting, counted second by second with the cars left from the
  opening before, and rounded up. A queue clears at the first second with no cars left on the open road.
- (1) Adding an opening to a schedule loses or repeats no other. Together the charges count each
  second's waiting once, even where openings overlap. Rounding adds less than a vehicle-second to each.
- `added_waiting` is the rise in the schedule's charges. If the present plan charged them all, that's
  the rise in the road's waiting, apart from rounding.
- (2, 3, 7, 10) An ordinary opening is allowed only if it starts within each tall boat's times, no
  second of it is in a ban, it overlaps no other, and it raises no day's total past the allowance. It's
  refused only for one of those reasons, and the boats' times come first. Each charge goes to the day
  on which its opening starts.
- (2, 3, 4, 7, 10) An opening can stand with a corrected boat only if none of the five errors in the
  table above applies. If it can't, the error that's named does apply. That it's the first in the table
  isn't proved.
- (4) An opening is needed exactly when some boat is at least as high as the clearance. A low boat adds
  no time. An opening is exactly as long as "The charge" says, so it has time for any two oncoming tall
  boats to pass in turn.
- (5) No ban, allowance or other opening refuses an emergency. It starts at once, is timed as was
  asked, and is put in the record with its reason.
- (6, 12) `next_time` is the first time on offer that would be allowed. `cheaper_time` is the first that
  also has less `added_waiting` than the refused opening, or than `next_time` if the refused one overlaps
  another. The search misses neither.
- (6) In an allowed preview, `could_share` has exactly the boats that NOTES.md says are picked, and they
  would be allowed together. Any that a saved booking or join names are tall, still waiting and would
  be allowed together. It's only tested that a booking or a join names as many as a preview would, and
  that an offer's `could_share` is right.
- (6, 11) Each choice is one of the ways that NOTES.md says are weighed, and would be allowed for the
  waiting shown. Each is cheaper than those before it and no sooner. An allowed way is left out only if
  some choice is as soon and as cheap, so the first is the soonest and the last the cheapest. Low boats
  alone have none.
- (6) `join_instead` would be allowed for the waiting shown. It's the nearest opening that would, or
  the earlier on a tie.
- An answer shows the decision that was made, and the `start`, `end`, `day`, `charge` and
  `added_waiting` that were worked out for the opening and for each offer. Each choice and
  `join_instead` is shown as it was found.

**Proved about the stored data,** assuming that the store's tables work as documented:

- No route removes an opening that has begun by the machine's clock.
- Saving, canceling and recharging openings each change a day's total by as much as its charges change.
- The searches for offers, sharers, choices and `join_instead` never run inside a write, where they
  would hold up the other writes.
- (9) Removing someone from the staff takes the account that was named, and never the caller's own.
- (13) A correction changes no boat's id or place at that bridge, no other boat's details there,
  and none of its openings' ids or starts. One that's refused changes nothing.

**Where the proofs stop.** These are only tested, or checked on every write as listed below:

- That a route gives a calculation the right things: the schedule, the boats, the openings that can
  still be joined or are in a correction's way, and the limit of 7 days on offers and choices.
- That a booking, a join or a correction obeys the decision. That those and an emergency save the
  length and the charges that were worked out.
- How a new plan times the coming openings.
- The other fields of a reply, such as `queue_clears`, `allowance_left` and `added_waiting_if_shared`.
- When Dutch clocks change, and how a time is written.
- That a request finishes, so even that an emergency passes the checks below and is saved within its
  CPU time. The calendar ends in 9999, and a queue that outlasts it fails the request. That takes years
  of unbroken emergencies and then a far narrower road.

"Would be allowed" means at the second of the answer. An offer or a choice can lapse just because time
passes.

**Checked on every write,** for the rows that it changes:

- A day's total is the sum of its charges, and an opening is charged to the day on which it starts.
- No boat takes a day over its allowance, by being booked or corrected. For a past day, that's the
  allowance that it ended with.
- (10) No boat is in an opening that starts outside its times.
- An opening that has begun never gets shorter or cheaper.
- An ordinary opening is exactly as long as its tall boats need, is outside the bans, and overlaps no
  other ordinary one. A new plan leaves no coming opening in a ban or at the wrong length.
- An emergency stays on record as it was entered, and only an engineer or an admin changes a plan.

**Only tested:**

- Dutch clocks and dates, which are compared with the time zone on both sides of every change.
- Loading and saving schedules, new plans, joining and canceling. Random days of those, with requests
  and emergencies, are compared with a separate second-by-second model of the road. They also take
  offered times, and have one of the boats that could share join alone.
- (6, 11) That the routes search the right openings and schedule, even while a bridge is rising. For
  random calls from skippers, the choices and `join_instead` are compared with that model, and then
  one of them is taken.
- That a join is `too_late` once a plan has been entered since the opening began. Random plans and
  emergencies arrive while a bridge is rising.
- That a boat's times are read, checked, kept and shown rightly.
- That a correction finds its boat, sets the fields that were sent, and saves the new charges. Random
  corrections, and their refusals, are compared with the model. Others race with each other and with
  bookings.
- That a new plan's traffic applies only from when it's entered. Random runs of openings and changes
  of traffic are compared with the same model.
- That the built server records an emergency with 200 openings booked behind a five-year queue, and
  doesn't keep one waiting for another bridge's slow bookings or for a slow search for choices. It
  also lists choices with 200 boats, whether they're waiting or booked, and corrects one of 200 that
  are booked.
- (5) That an emergency's body is read rightly, with any reason, a miswritten one, a null one or none.
- (14) That reports show the right allowance. Random plans, restarts and moves of the clock are
  compared with the allowance by which a request is judged.
- (8) That every route refuses someone who's been removed, even while their request was arriving. A
  read that the server has already begun to answer is finished.
- (9) That whoever removes someone is still an admin at that moment, and so one is left. Random staff
  remove each other at once, with restarts in between.
- The rest of the replies, sign-in, races and crashes.
