# Reviews

## 2027-01-07, at bd8c40a

One small bug, in the reply to a join that's rightly refused. I found no wrong saved charge, lost data
or panic.

### Bug: a join after an emergency and a new plan isn't `too_late`, and can show negative waiting

**Input.** Use README.md's plan, with no ban and 600 vehicles an hour all day. Boats A and B are 900 cm
high and go upstream in 180 seconds. Do all of this in the 60 seconds while the bridge rises:

1. Ask for an opening for A, without `at`. It gets 201, for 300 seconds and 11,250.
2. Send the emergency `{"passage_seconds": 60}`.
3. Enter the plan again, with a `lowering_seconds` of 30.
4. Ask for B to join A's opening.

**The right answer** is 409 with the `error` `too_late`. NOTES.md says that a join is "`too_late` once a
plan has been entered since the opening began", and that's the answer without step 2.

**What the program did.** It gave 409 with no `error`, and the `reason` `bridge_busy`. The reply's
`opening` is shorter with B than without: 290 seconds, a `charge` of 10,513 and an `added_waiting` of
-737. If B `arrives` tomorrow, the `reason` is `outside_boat_times`, with the same figures. Nothing is
saved.

### For the owner to decide

I tried each of these. They follow NOTES.md or it doesn't rule them out, but they could hurt a user.

1. **Should a true correction ever be refused?** This is NOTES.md's open question, and it covers both of
   the ticket's examples. A and B share 10:00, and C is booked at 10:06. B is running late (`arrives`
   10:10) and gets 409 `outside_boat_times`. B is towing (300 seconds) and gets 409 `bridge_busy`. The
   opening keeps details that the keeper knows are wrong.
2. **Should one boat be able to leave a shared opening?** Removing a booked boat gets 404, even once
   it's corrected to be low. So the whole opening has to be canceled, as those 409s advise, and the
   other boats may not get their time back. A and B shared 10:00, and the allowance was then cut to
   10,000. After canceling, A alone at 10:00 got `over_allowance`, with a `next_time` of 19:00.
3. **Should a refusal always have an offer if there's a way through?** A boat that can pass from 10:01
   to 10:04 asks for 10:00, and has no `next_time`, though its choices list 10:01. Nor has a boat that
   arrives in four days and asks for now. One that arrives in two weeks has empty `choices`, with
   nothing to say that it's only too early to book.
4. **Should low boats count toward the 200?** With 200 of them that nobody had removed, a tall boat got
   409 `too_many_boats`.
5. **What should `vehicles_left_over` be for an emergency during another opening?** The one in step 2
   above shows 50 a second after the road was stopped. That's the queue at the end of A's opening.

Two more were settled in an earlier ticket, and still behave as settled. An emergency of 24,000 seconds,
mistyped for 240, was charged 29,139,664 and blocked the bridge all night, with no way to undo it. An
opening that had begun kept its charge when the road's capacity was cut from 1,800 to 400.

### What I tried

All on the built server, but for the changes of date, which ran in a scene.

- About 400,000 random steps in real time, with openings of a few seconds, against a second-by-second
  model of my own. They mixed bookings, joins, corrections, cancellations, emergencies, new plans,
  choices and `join_instead`, with over 100 kills and restarts. The differences that I looked at were
  all late joins like the bug above. A second run, which set those apart, had no other kind.
- Corrections at midnight and across both changes of the clocks, up to the next opening and a second
  into it.
- Nulls, repeated and unknown fields, odd names and moments, the years 0 and 9999, bad plans, paging,
  chunked bodies and an emergency with a 65,000-character reason.
- A stranger's correction, repeats under one key (four at once, too), and four corrections at once
  where the allowance covered one. Of 52,000 emergencies from 16 callers, all outlasted a kill.
- The largest plan with 200 boats, behind queues of days and of years. Searches took 2 to 4 seconds and
  a correction 10 ms. With eight searches running, no emergency took over 15 ms.
- A data folder behind a link, which works. A second server on the same folder and a journal that's cut
  short are each refused at the start, with the reason.

## 2027-01-07, a second review, at 82b4769

Three small bugs, all in what's shown. Two need the machine's clock to be set back. I found no wrong
saved charge, lost data or panic. Below, the plan is README.md's, and boats are 900 cm high and go
upstream in 180 seconds.

### Bug 1: after a fast clock is put right, day reports go on showing a replaced allowance

**Input,** in a scene:

1. The clock is five minutes fast, and shows 00:01 on 2 March. Enter the plan, with its allowance of
   50,000.
2. Put the clock right, to 23:56 on 1 March. Enter the plan with a `daily_allowance` of 10,000.
3. At 10:00 on 3 March, after a restart, get that day's report and ask for an opening.

**The right answer** is a report with an `allowance` and an `allowance_left` of 10,000. NOTES.md says
that a new plan applies at once, and that a day keeps the allowance that it ended with. README.md's
warning about the clock only covers which openings have begun.

**What the program did.** The report showed 50,000 for both, while the opening, at 11,250, was refused
as `over_allowance` with 10,000 left. Entering the plan once more put 3 March right, but 2 March still
showed 50,000. A clock that was two days fast had the same effect on a later day's report.

### Bug 2: after the clock steps back 30 seconds, a choice and `join_instead` can't be taken

**Input,** in a scene. A is booked at 10:05. At 10:06:05, enter B, and then set the clock back 30
seconds. In that same second, get B's choices, ask for an opening for B now, and ask for B to join A.

**The right answer** is that the join is allowed if it's offered, by rule 11 in NOTES.md.

**What the program did.** B's one choice and the refusal's `join_instead` were both to join A for 1,550.
The join got 409 `too_late`, and nothing was saved. With a step of three minutes, it's offered and allowed.

### Bug 3: a join's `pass_underneath` lists a boat that wasn't named

**Input.** A and B share an opening at 10:00 tomorrow. Correct B's `height_cm` to 200. Then ask for C
alone to join.

**The right answer** has an empty `pass_underneath`. README.md says that it's "the named boats that fit
under", and C is tall.

**What the program did.** It rightly allowed the join, but listed B. The same happens if a new plan makes
B low. Removing B, as one does for a boat that has passed underneath, then gets 404.

### For the owner to decide

1. **What should `cheaper_time` be cheaper than, after `bridge_busy`?** The refused opening isn't charged
   for the seconds that it overlaps, so it looks cheap. With A booked at 10:00, B at 10:00 shows an
   `added_waiting` of 0, and has no `cheaper_time`. The only new opening offered is 10:05 for 33,750,
   though 10:10 costs 11,250. At 10:02, the `cheaper_time` is 19:00. Both do have a `join_instead`.
2. **Should an emergency be refused over its reason's text, or an extra field?** A reason that's cut in
   the middle of an emoji (`"brand \ud83d"`) or sent in Latin-1 gets 400, and so does a body with
   `boats`. Nothing is recorded.
3. **Should a token run out while it's in use?** A keeper who used theirs daily got 401 for an emergency,
   30 days after logging in. Neither README.md nor NOTES.md gives that limit.
4. **Should `over_allowance` name the day?** With 600 vehicles an hour, an allowance of 20,000 and A
   booked at 00:00, B at 23:55 is refused with a `charge` of 11,250 and an `allowance_left` of 20,000.
   Nothing says that it's the next day that would be overspent.
5. **Should a repeat always get the first reply?** A was booked under an `idempotency-key`, and then
   canceled. A repeat got the first 201, for an opening that's gone, but a fresh 409 while another boat
   had that time. It was never booked twice.

### What I tried

I looked where the first review didn't. The clock and the disk were tried in scenes, and the rest on the
built server.

- Accounts: odd names and passwords, names that differ only in case, a list of 240 staff, a new password,
  and logging in during 20 wrong guesses.
- Data saved by the builds at 08196bf and 98bb635. This build shows it unchanged, keeps its tokens and
  keys, and can correct and cancel its bookings. The old builds then refuse to start, and lose nothing.
- A cancellation and a correction whose bodies arrived after the opening began, which are both refused.
  Also `Expect: 100-continue`, other content types and a body that's too large.
- Ten kills and SIGTERMs under eight callers, who retried under their keys. Each of 9,235 emergencies
  was recorded once.
- Paging through 200 openings while those at each page's edge were canceled. No other was missed or
  repeated.
- A disk that takes no writes. Logins and emergencies get 507, reads go on, and it recovers with no restart.
- The clock set back by 5 seconds to two days.
