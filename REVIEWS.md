# Reviews

## 2027-01-07, at bd8c40a

One small bug, in the reply to a join that's rightly refused. I found no wrong saved charge, lost data
or panic.

### Bug: a join after an emergency and a new plan isn't `too_late`, and can show negative waiting

**Input.** Use README.md's plan, with no ban and 600 vehicles an hour all day. Boats A and B are 900 cm
high and go upstream in 180 seconds. Do all of this in the 60 seconds while the bridge rises:

1. Ask for an opening for A, without `at`. It gets 201, for 300 seconds and 11,250.
2. Send the emergency `{"passage_seconds": 60}`.
3. Enter the plan again, with a `lowering_seconds` of 30.
4. Ask for B to join A's opening.

**The right answer** is 409 with the `error` `too_late`. NOTES.md says that a join is "`too_late` once a
plan has been entered since the opening began", and that's the answer without step 2.

**What the program did.** It gave 409 with no `error`, and the `reason` `bridge_busy`. The reply's
`opening` is shorter with B than without: 290 seconds, a `charge` of 10,513 and an `added_waiting` of
-737. If B `arrives` tomorrow, the `reason` is `outside_boat_times`, with the same figures. Nothing is
saved.

### For the owner to decide

I tried each of these. They follow NOTES.md or it doesn't rule them out, but they could hurt a user.

1. **Should a true correction ever be refused?** This is NOTES.md's open question, and it covers both of
   the ticket's examples. A and B share 10:00, and C is booked at 10:06. B is running late (`arrives`
   10:10) and gets 409 `outside_boat_times`. B is towing (300 seconds) and gets 409 `bridge_busy`. The
   opening keeps details that the keeper knows are wrong.
2. **Should one boat be able to leave a shared opening?** Removing a booked boat gets 404, even once
   it's corrected to be low. So the whole opening has to be canceled, as those 409s advise, and the
   other boats may not get their time back. A and B shared 10:00, and the allowance was then cut to
   10,000. After canceling, A alone at 10:00 got `over_allowance`, with a `next_time` of 19:00.
3. **Should a refusal always have an offer if there's a way through?** A boat that can pass from 10:01
   to 10:04 asks for 10:00, and has no `next_time`, though its choices list 10:01. Nor has a boat that
   arrives in four days and asks for now. One that arrives in two weeks has empty `choices`, with
   nothing to say that it's only too early to book.
4. **Should low boats count toward the 200?** With 200 of them that nobody had removed, a tall boat got
   409 `too_many_boats`.
5. **What should `vehicles_left_over` be for an emergency during another opening?** The one in step 2
   above shows 50 a second after the road was stopped. That's the queue at the end of A's opening.

Two more were settled in an earlier ticket, and still behave as settled. An emergency of 24,000 seconds,
mistyped for 240, was charged 29,139,664 and blocked the bridge all night, with no way to undo it. An
opening that had begun kept its charge when the road's capacity was cut from 1,800 to 400.

### What I tried

All on the built server, but for the changes of date, which ran in a scene.

- About 400,000 random steps in real time, with openings of a few seconds, against a second-by-second
  model of my own. They mixed bookings, joins, corrections, cancellations, emergencies, new plans,
  choices and `join_instead`, with over 100 kills and restarts. The differences that I looked at were
  all late joins like the bug above. A second run, which set those apart, had no other kind.
- Corrections at midnight and across both changes of the clocks, up to the next opening and a second
  into it.
- Nulls, repeated and unknown fields, odd names and moments, the years 0 and 9999, bad plans, paging,
  chunked bodies and an emergency with a 65,000-character reason.
- A stranger's correction, repeats under one key (four at once, too), and four corrections at once
  where the allowance covered one. Of 52,000 emergencies from 16 callers, all outlasted a kill.
- The largest plan with 200 boats, behind queues of days and of years. Searches took 2 to 4 seconds and
  a correction 10 ms. With eight searches running, no emergency took over 15 ms.
- A data folder behind a link, which works. A second server on the same folder and a journal that's cut
  short are each refused at the start, with the reason.
