// The history of each bridge's allowance, which keeps rule 14. Today and later days always have the
// present plan's allowance, so the history is only read for days that have ended.
part of state

// A past day before the bridge was entered has none.
pub fn State.allowance_on(self, bridge: Str, day: Date, now: Int) -> Int? {
  if day < dutch_time.date(now) { return @allowance_in_history(bridge, day) }
  @bridges.get(bridge)?.daily_allowance
}

fn State.allowance_in_history(self, bridge: Str, day: Date) -> Int? {
  latest = @allowances.all().under(bridge).through((bridge, day)).reversed().limit(1).values()
  latest.first()
}

// A new plan's allowance also replaces any that were entered while the clock showed a later day.
fn State.start_allowance(edit self, bridge: Str, allowance: Int, today: Date) {
  for key in @allowances.all().under(bridge).after((bridge, today)).keys() {
    @allowances.remove(key)
  }

  @allowances.put((bridge, today), allowance)
}

// If the clock is set back to before the day on which a plan was entered, today would go into the
// history with an earlier allowance. These are the bridges where that has happened.
fn State.bridges_ahead_of_clock(self, today: Date) -> List<Text> {
  @bridges.all().keys().filter(bridge => {
    @allowance_in_history(bridge, today) != @plan(bridge).daily_allowance
  })
}

// Unlike a new plan, this leaves later days' rows alone, since it may be the clock that's wrong.
fn State.follow_clock_back(edit self, today: Date) {
  for bridge in @bridges_ahead_of_clock(today) {
    @allowances.put((bridge, today), @plan(bridge).daily_allowance)
  }
}

// A task that runs for as long as the server does. Nothing announces that the clock has been set
// back, and the day may end with no other write, so it keeps looking.
pub fn maintain_allowance_history() {
  repair_old_data()
  loop {
    if not database.state().bridges_ahead_of_clock(day_of(Clock.now())).is_empty() {
      database.change(rules.no_caller(), (state, tx) => state.follow_clock_back(day_of(tx.now)))
    }

    if tasks.sleep(5s) is not :woke { return }
  }
}

fn day_of(moment: Moment) -> Date { dutch_time.date(dutch_time.second_of(moment)) }
