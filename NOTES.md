# Notes

## Rules that must always hold
Comments in the code refer to these by number.

1. An opening is charged for all the waiting that it adds until its queue clears, counting the cars
   left from the one before, and no waiting is charged twice.
2. No ordinary opening is allowed if it would take a day over its allowance.
3. No ordinary opening is allowed if it would stop the road during any part of a ban.
4. A boat that fits under the bridge never causes an opening, or makes one longer.
5. An emergency opening is always allowed, and its record is never lost. That holds whether its reason
   is given, left out or null, and however the reason's text is encoded.
6. Whatever a keeper is offered is allowed, for the waiting shown, if it's taken before anything
   changes. That covers other times, boats that could share, choices and `join_instead`. The one
   exception is that just after the clock is set back, a join may get `too_late`.
7. No two ordinary openings of a bridge overlap.
8. Someone who has been removed can read and change nothing.
9. Removing staff never leaves the service without an admin.
10. No boat is ever in an opening that starts outside its times.
11. No way that's weighed is sooner than the first choice, or cheaper than the last.
12. If a refused opening overlaps another, and an allowed time on offer is cheaper than `next_time`,
    the keeper is told of the first such time.
13. A correction keeps the boat's id and its place in the order of entry, and changes no other boat's
    details and no opening's start. One that's refused changes nothing.
14. A day's report shows the allowance by which that day is or was last judged. For today and later
    days, that's the allowance of the plan that was entered last. A day that has ended keeps the one
    that it ended with, and a replaced one doesn't come back.

## Other rules
- A boat exactly as high as the clearance needs an opening. A lower one stays on the waiting list
  until a keeper removes it.
- A boat's `arrives` and `latest` are the first and the last second at which its opening may start.
  One that's left out or null sets no limit, and isn't shown. Parts of a second are dropped before
  they're checked. Either may be in the past, but not over 30 days from now either way, and `latest`
  can't be before `arrives`. A waiting low boat's times never matter.
- A correction never overrides rules 2, 3, 4, 7 or 10. A boat leaves a shared opening only when that's
  canceled.
- A correction holds only the times that it sends to those 30 days, so an older one can stay.
- A booked boat that's corrected to fit underneath stays in its opening, and adds no time to it. Its
  times still have to include the start, since a new plan could make it tall again. If no tall boat
  would be left, the correction gets `no_opening_needed`, whatever the times are.
- An emergency that overlaps a boat's opening doesn't make a correction `bridge_busy`. On a day that's
  overspent, a correction is only refused if it adds to the day's total.
- Boats are listed in the order that they were entered, whatever their times. One whose `latest` has
  passed stays listed until it's removed.
- `outside_boat_times` comes before the other reasons for a refusal.
- Engineers enter the road's capacity, which is how fast a queue clears. Both directions of the road
  count as one queue. No flow may be over the capacity, nor the day's average over 90% of it, so
  there's no queue but an opening's, and each one clears.
- The day on which an opening starts, by Dutch clocks, pays for its whole queue.
- An opening is charged for the length that was asked for. One that has begun can't be shortened, even
  an emergency whose length was mistyped.
- Openings are charged in the order that they start. So adding, lengthening or canceling one changes
  the charges of the later ones that its queue reaches, and the allowance has to cover that too. So
  `over_allowance` may be about a later day, which it doesn't name.
- Emergencies use up the allowance. They can leave a day overspent, and ordinary openings are then
  refused.
- Openings that were already allowed stand, even if an emergency or a new plan then leaves their day
  overspent.
- An opening that adds no waiting is allowed even on a day that's overspent.
- An emergency starts at once and names no boats, and none can join it. It may overlap other
  openings, and the seconds that they share are charged to the one that starts first. A `reason`
  that's left out or null is recorded as "".
- An emergency during another opening shows the queue at that opening's end as `vehicles_left_over`.
- In an emergency's `reason`, U+FFFD stands for bytes that aren't UTF-8, whatever charset is declared,
  half a surrogate pair, a `\u` with under four digits, and a backslash that begins no escape. Raw
  control characters are kept. The quotes still have to show where the reason ends, so a body gets 400
  if its reason has a bare quote, or if the closing one is missing or escaped. One that's escaped can't
  be told from a body that was cut short.
- An opening can be asked for up to 7 days ahead, and not in the past. Parts of a second are dropped.
- Offers are on the five-minute marks in the 48 hours after the time that was asked for, within
  those 7 days and the boats' times. So a boat whose times hold none of those marks has no offer, even
  if it has choices. An offer holds nothing, and nor does a choice.
- The ways that are weighed for choices are a new opening at the earliest moment, one at each
  five-minute mark after it, and joining each booked opening, even one whose bridge is still rising.
  The earliest moment is now, or the last `arrives` of the tall boats if that's later. A way has to be
  allowed, and to start at most 48 hours after that moment and 7 days from now. In order of start, the
  choices are the first way, and each that adds strictly less waiting than all before it. Low boats
  alone have none.
- `join_instead` is the booked opening that the boats would be allowed to join together and that starts
  nearest to the time asked for, however far before or after, and the earlier on a tie. A refused join
  never has it.
- The boats that could share are picked in the order that they were entered, skipping any that would
  get the opening refused. A boat can join until the bridge is fully up, and is offered no other time
  if it can't. It's also `too_late` once a plan has been entered since the opening began. If only low
  boats ask to join, the answer is `no_opening_needed` and nothing changes.
- Canceling an opening removes it from the record, and puts its boats back on the waiting list with
  their times.
- A ban includes its `from` and not its `until`, and holds every day unless it names `days`, which
  can't be empty or null. One that runs past midnight is entered as two. Flows are the same on every
  day of the week.
- A new plan applies at once, even to today's allowance and to what's then left of the last queue. If
  the road is stopped, its traffic applies from when that reopens. Openings that haven't begun keep
  their start, and are timed and charged again. The plan is refused while one of them would be in a
  ban, would run into the next ordinary one or wouldn't be needed.
- An opening that has begun keeps its charge under a new plan, even if the road is narrowed while its
  queue is clearing.
- The machine's clock is trusted to say which openings have begun, and which days have ended. If it's
  set back to before the last plan's day, the server records that plan's allowance for the day that it
  shows within five seconds, or when it next starts. A day that ends before then keeps its earlier one.
- All staff can work every bridge.
- Only an admin removes staff, and may remove anyone else, even the first admin. Their own account
  gets 409 `own_account`. Of two admins who remove each other at once, only one is removed.
- Someone who's removed loses their tokens at once and can't log in, and their name is free again.
  The openings that they asked for keep that name. A restart doesn't bring them back, even if
  `ADMIN_NAME` still names them. But if it names them for the first time after they've gone, that
  adds a new admin with the free name.
- A bridge has at most 96 flows, 50 bans and 200 boats whose opening hasn't begun, counting low
  ones. A boat's passage takes at most an hour, and an emergency's a day.
- The searches for offers, sharers, `join_instead` and choices are made before anything is saved, and
  hold up no write. If the bridge changes meanwhile, a booking or a join names the sharers that were
  found and still wait, if they could all still share, and otherwise none. A booking that's then
  refused searches again, and has no offers or `join_instead` if the bridge has changed once more so
  that it would be allowed.
- If a queue lasts for days, with a hundred or so openings booked and as many boats waiting, a
  search takes seconds. With dozens of them at once, some get 503 and save nothing. Choices take
  longest, at about 8 seconds with 199 openings booked behind a queue that lasts for years.
