# Notes

## Rules that must always hold
Comments in the code refer to these by number.

1. An opening is charged for all the waiting that it adds until its queue clears, counting the cars
   left from the one before, and no waiting is charged twice.
2. No ordinary opening is allowed if it would take a day over its allowance.
3. No ordinary opening is allowed if it would stop the road during any part of a ban.
4. A boat that fits under the bridge never causes an opening, or makes one longer.
5. An emergency opening is always allowed, and its record is never lost. That holds whether its reason
   is given, left out or null, and however the reason's text is encoded.
6. Whatever a keeper is offered is allowed, for the waiting shown, if it's taken before anything
   changes. That covers other times, boats that could share, choices and `join_instead`. The one
   exception is that just after the clock is set back, a join may get `too_late`.
7. No two ordinary openings of a bridge overlap.
8. Someone who has been removed can read and change nothing.
9. Removing staff never leaves the service without an admin.
10. No boat is ever in an opening that starts outside its times.
11. No way that's weighed is sooner than the first choice, or cheaper than the last.
12. If a refused opening overlaps another, and an allowed time on offer is cheaper than `next_time`,
    the keeper is told of the first such time.
13. A correction keeps the boat's id and its place in the order of entry, and changes no other boat's
    details and no opening's start. One that's refused changes nothing.
14. A day's report shows the allowance by which that day is or was last judged. For today and later
    days, that's the allowance of the plan that was entered last. A day that has ended keeps the one
    that it ended with, and a replaced one doesn't come back.

## Other rules
These are the ones that neither SPEC.md nor README.md gives.

### Plans
- Both directions of the road count as one queue, and flows are the same on every day of the week. No
  flow may be over the road's capacity, nor the day's average over 90% of it, so there's no queue but
  an opening's, and each one clears.
- A ban includes its `from` and not its `until`, and holds every day unless it names `days`, which
  can't be empty or null. One that runs past midnight is entered as two.
- A new plan applies at once, even to what's then left of the last queue. If the road is stopped, its
  traffic applies from when that reopens. An opening that has begun keeps its charge, even if the road
  is narrowed while its queue is clearing.
- Under a new plan, openings that haven't begun keep their start, and are timed and charged again. The
  plan is refused while one of them would be in a ban, would run into the next ordinary one or wouldn't
  be needed.

### Boats
- Boats are listed in the order that they were entered. A low one, or one whose `latest` has passed,
  stays listed until a keeper removes it.
- An `arrives` or a `latest` that's left out or null sets no limit, and isn't shown. Either may be in
  the past, but not over 30 days from now either way, and `latest` can't be before `arrives`. A waiting
  low boat's times never matter.
- Parts of a second are dropped from those and from an opening's `at`, before they're checked.

### Openings and their charges
- An opening can't be asked for in the past.
- The day on which an opening starts, by Dutch clocks, pays for its whole queue.
- An opening is charged for the length that was asked for. One that has begun can't be shortened, even
  an emergency whose length was mistyped.
- Openings are charged in the order that they start. So adding, lengthening or canceling one changes
  the charges of the later ones that its queue reaches, and the allowance has to cover that too. So
  `over_allowance` may be about a later day, which it doesn't name.
- Openings that were already allowed stand, even if an emergency or a new plan then leaves their day
  overspent. On such a day, an opening or a correction is `over_allowance` only if it adds to the total.
- Canceling an opening removes it from the record, and puts its boats back on the waiting list with
  their times. A boat leaves a shared opening in no other way.

### Joins
- The boats that could share are picked in the order that they were entered, skipping any that would
  get the opening refused.
- A boat can join until the bridge is fully up. A tall one is also `too_late` once a plan has been
  entered since the opening began. If only low boats ask in time, the answer is `no_opening_needed` and
  nothing changes.
- A refused join has no offers and no `join_instead`.

### Offers and choices
- Offers are on the five-minute marks in the 48 hours after the time that was asked for, within 7 days
  from now and the boats' times. So a boat whose times hold none of those marks has no offer, even if
  it has choices.
- The ways that are weighed for choices are a new opening at the earliest moment, one at each
  five-minute mark after it, and joining each booked opening, even one whose bridge is still rising.
  The earliest moment is now, or the last `arrives` of the tall boats if that's later. A way has to be
  allowed, and to start at most 48 hours after that moment and 7 days from now. In order of start, the
  choices are the first way, and each that adds strictly less waiting than all before it. Low boats
  alone have none.
- `join_instead` may be any distance before or after the time asked for, and is the earlier on a tie.
- The searches are made before anything is saved. If the bridge changes meanwhile, a booking or a join
  names the boats that were found to share and still wait, if they could all still share, and otherwise
  none. A booking that's then refused searches again, and has no offers or `join_instead` if the bridge
  has changed once more so that it would be allowed.
- If a queue lasts for days, with a hundred or so openings booked and as many boats waiting, a
  search takes seconds. With dozens of them at once, some get 503 and save nothing. Choices take
  longest, at about 8 seconds with 199 openings booked behind a queue that lasts for years.

### Corrections
- Only the times that a correction sends have to be within 30 days of now, so an older one can stay.
- A booked boat that's corrected to fit underneath stays in its opening. Its times still have to
  include the start, since a new plan could make it tall again.

### Emergencies
- An emergency uses up the allowance. It names no boats, and none can join it.
- It may overlap other openings, and the seconds that they share are charged to the one that starts
  first. During another opening, it shows the queue at that one's end as `vehicles_left_over`.
- A `reason` that's left out or null is recorded as "".
- In a `reason`, U+FFFD stands for bytes that aren't UTF-8, whatever charset is declared, half a
  surrogate pair, a `\u` with under four digits, and a backslash that begins no escape. Raw control
  characters are kept.
- The quotes still have to show where a `reason` ends. So a body gets 400 if its reason has a bare
  quote or no closing one. It also does if the closing quote is escaped, since that can't be told from
  a body that was cut short.

### The clock
- If the clock is set back to before the last plan's day, the server records that plan's allowance for
  the day that it shows within five seconds, or when it next starts. A day that ends before then keeps
  its earlier one.

### Staff
- All staff can work every bridge.
- Of two admins who remove each other at once, only one is removed.
- The name of someone who's been removed is free again, and the openings that they asked for keep it.
  A restart doesn't bring them back, even if they were the first admin and `ADMIN_NAME` still names
  them. But if it names them for the first time after they've gone, that adds a new admin.
