# Drawbridge Opening Minutes

An HTTP service that meters how long each of a city's drawbridges may stop road traffic. Engineers
enter a bridge's traffic, bans and daily allowance. Keepers ask for openings for waiting boats, and
the service charges each one for the waiting that it adds, in vehicle-seconds. It allows the opening
or offers a cheaper time, and says which other boats could share it.

## Running it

    stet build
    ADMIN_NAME=admin ADMIN_PASSWORD='a long password' tmp/main

It listens on `HOST` and `PORT` (127.0.0.1:8080), and keeps its data in the folder `DATA` (data/).
The two `ADMIN_` settings add the first admin. In another shell:

    token=$(curl -s 127.0.0.1:8080/login --json '{"name":"admin","password":"a long password"}' |
      sed 's/.*"token":"\([^"]*\)".*/\1/')
    call() { to=$1; shift; curl -s -H "Authorization: Bearer $token" "127.0.0.1:8080$to" "$@"; echo; }

    call /bridges/magere -X PUT --json '{
      "name": "Magere Brug", "clearance_cm": 250, "daily_allowance": 50000,
      "raising_seconds": 60, "lowering_seconds": 60, "boat_gap_seconds": 20,
      "traffic": {"capacity_per_hour": 1800, "flows": [
        {"from": "00:00", "vehicles_per_hour": 300}, {"from": "06:00", "vehicles_per_hour": 600},
        {"from": "16:00", "vehicles_per_hour": 1200}, {"from": "19:00", "vehicles_per_hour": 300}]},
      "bans": [{"from": "16:30", "until": "18:00", "days": ["monday", "friday"]}]}'
    call /bridges/magere/boats --json \
      '{"name": "Jacoba", "height_cm": 900, "direction": "upstream", "passage_seconds": 180}'
    call /bridges/magere/openings --json '{"boats": [1]}'
    call /bridges/magere/emergencies --json '{"passage_seconds": 240, "reason": "fireboat"}'
    call /bridges/magere/days/$(TZ=Europe/Amsterdam date +%F)

## The charge

Vehicles arrive evenly at the flow for the time of day. None leave from the start of the raising to
the end of the lowering, and then they leave at the road's capacity. The charge is the waiting with
the opening less the waiting without it, until the queue clears, rounded up to a whole
vehicle-second. Above, five minutes at 10:00 queue 50 vehicles, which are gone 150 seconds later, so
the charge is 50 × 450 / 2 = 11,250. The same opening at 10:06 then finds 30 left, and costs 24,750.

Boats that go the same way pass together, in the slowest one's time plus `boat_gap_seconds` for each
of the others. The two ways take turns.

## The API

Bodies are JSON. Times of day and dates are Dutch, and moments are RFC 3339. An engineer may do all
that a keeper may, and an admin all that an engineer may. A write that's repeated with the same
`idempotency-key` header is done only once.

| Route | Who | What it does |
|-|-|-|
| `POST /login` | anyone | Takes `name` and `password`, and returns a bearer `token` |
| `POST /logout`, `PUT /password` | keeper | The second takes `old_password` and `new_password` |
| `POST /staff`, `GET /staff`, `DELETE /staff/:id` | admin | The first takes `name`, `password` and a `role`: `keeper`, `engineer` or `admin` |
| `PUT /bridges/:bridge` | engineer | Enters or replaces a bridge's plan. `:bridge` has a-z, 0-9 and - |
| `GET /bridges`, `GET /bridges/:bridge` | keeper | Lists the bridges, or shows a plan |
| `POST`, `GET /bridges/:bridge/boats` | keeper | Adds a waiting boat, which goes `upstream` or `downstream`, or lists them |
| `DELETE /bridges/:bridge/boats/:id` | keeper | Removes one that has passed underneath or left |
| `POST /bridges/:bridge/openings` | keeper | Asks for an opening for `boats`, now or `at` a moment |
| `POST /bridges/:bridge/previews` | keeper | Gives the same answer, always with 200, and saves nothing |
| `POST /bridges/:bridge/openings/:id/boats` | keeper | Asks for more `boats` to share an opening |
| `GET`, `DELETE /bridges/:bridge/openings/:id` | keeper | Shows an opening, or cancels one that hasn't begun |
| `POST /bridges/:bridge/emergencies` | keeper | Opens now for `passage_seconds`, with an optional `reason` |
| `GET /bridges/:bridge/days/:date` | keeper | Shows the day's allowance, charges and openings |

If a list has a `next`, pass it as `?from=` for the following page. An error has an `error` code and
a `message`. The answer to a request for an opening has:

- `decision`: `allowed` (201, with the opening's `id`), `no_opening_needed` (200) or `refused` (409,
  with a `reason`: `banned`, `bridge_busy` or `over_allowance`).
- `opening`: its `start`, `end`, `day`, `charge`, `vehicles_left_over`, `longest_queue` and
  `queue_clears`. `added_waiting` also counts what it adds to the charges of later openings.
  `could_share` lists boats that could all join it, for a total of `added_waiting_if_shared`.
- `next_time` and `cheaper_time`, after a refusal: the first later opening that would be allowed,
  and the first that also adds less waiting. Each is like `opening`, and is left out if there's
  none. To take one, ask again `at` its `start`.
- `allowance_left` for the opening's day, and `pass_underneath`, the named boats that fit under.

[NOTES.md](NOTES.md) has the finer rules, and the questions that the spec leaves open.

## What's proved, and what's tested

**Proved,** for the plan, boats and schedule that a calculation is given, and if it returns:

- A charge is exactly the added waiting, counted second by second with the cars left from the
  opening before, and rounded up.
- An ordinary opening is allowed only if no second of it is in a ban, it overlaps no other, and it
  raises no day's total past the allowance. It's refused only for one of those reasons.
- No opening is needed exactly when every boat is lower than the clearance. A low boat never makes
  an opening longer, and an opening is never shorter than any tall boat in it needs alone.
- An offered time would be allowed, and a cheaper time has less `added_waiting`. The boats that could
  share are tall and waiting, and would be allowed together.

**Checked on every write:** a day's total is the sum of its charges, no boat takes a day over its
allowance or opens the bridge in a ban, an ordinary opening has a tall boat, an emergency or an
opening that has begun is never removed, and only an engineer or an admin changes a plan.

**Only tested:** that emergencies are always allowed, Dutch clocks and dates, putting openings in
order, the time that a convoy takes, adding up `added_waiting`, that no better offer or sharer is
missed, loading and saving schedules, the replies, sign-in, races and crashes. Random days of
requests, emergencies and cancellations are compared with a separate second-by-second model of the
road.
