// The rules that every change to the stored data has to follow. They're here to catch a mistake in
// a route, so they don't ask `Schedule`, even where it makes the same test.
part of state

pub State is saved_state.Stored {
  keeps_members = true

  // This runs after every change. If a rule is broken, nothing is saved.
  fn rules(before: State, after: State, edit tx: Tx) {
    // Every field is listed, so that a new one can't be added without a thought for its rules.
    State { bridges: _, waiting: _, openings: _, charged: _, allowances: _, last_id: _ } = after

    now = dutch_time.second_of(tx.now)
    is_engineer = tx.role >= accounts.Role.engineer.rank
    tx.guard_rule("only an engineer changes a plan", is_engineer or keeps_plans(before, after))
    tx.guard_rule("a day's total is the sum of its charges", totals_add_up(before, after))

    // An emergency may overspend a day, and so may recharging openings that were already allowed.
    tx.guard_rule(
      "no boat takes a day over its allowance",
      stays_within_allowance(before, after, now) or changes_no_boat(before, after),
    )

    // A new plan could also break this rule by leaving an opening as it was.
    tx.guard_rule(
      "an ordinary opening is as long as its tall boats need, and outside the bans",
      openings_follow_plans(before, after) and plans_suit_openings(before, after, now),
    )

    tx.guard_rule(
      "no boat is in an opening that starts outside its times",
      suits_boats(before, after),
    )
    tx.guard_rule(
      "an opening is charged to the day on which it starts",
      is_filed_by_start(before, after),
    )
    tx.guard_rule("ordinary openings don't overlap", keeps_apart(before, after))
    tx.guard_rule("an emergency stays on record", keeps_emergencies(before, after))
    tx.guard_rule(
      "an opening that has begun never gets shorter or cheaper",
      past_only_grows(before, after, now),
    )

    kept_past =
      tx.keeps_rule("an opening that has begun is never removed", keeps_past(before, after, now))
    proved require kept_past
  }
}

fn keeps_plans(before: State, after: State) -> Bool {
  after.bridges.all_changes(before.bridges, (_, _, _) => false)
}

fn totals_add_up(before: State, after: State) -> Bool {
  after.openings.totals_match(
    before.openings,
    key: opening => (opening.bridge, opening.slot.day),
    amount: opening => opening.slot.delay.charge,
    totals: after.charged,
    totals_before: before.charged,
    total: total => total,
  )
}

fn stays_within_allowance(before: State, after: State, now: Int) -> Bool {
  after.charged.all_changes(before.charged, ((bridge, day), old_total, new_total) => {
    total = new_total else 0
    allowance = after.allowance_on(bridge, day, now)
    total <= (old_total else 0) or (allowance is some(most) and total <= most)
  })
}

fn changes_no_boat(before: State, after: State) -> Bool {
  after.openings.all_changes(before.openings, (_, old_row, new_row) => {
    row = new_row else return true
    row.is_emergency() or old_row?.purpose == row.purpose
  })
}

fn openings_follow_plans(before: State, after: State) -> Bool {
  after.openings.all_changes(before.openings, (_, old_row, new_row) => {
    row = new_row else return true
    (old_row?.slot.span == row.slot.span and old_row?.purpose == row.purpose)
      or (after.bridges.get(row.bridge) is some(plan) and row.follows(plan))
  })
}

fn plans_suit_openings(before: State, after: State, now: Int) -> Bool {
  after.bridges.all_changes(before.bridges, (bridge, _, new_plan) => {
    plan = new_plan else return false
    after.openings_after(bridge, now).all(opening => opening.follows(plan))
  })
}

fn Opening.follows(self, plan: Plan) -> Bool {
  Span { start, end, .. } = @slot.span
  @is_emergency()
    or (opening_seconds(plan, @boats()) == end - start and not plan.has_ban_during(start, end))
}

fn suits_boats(before: State, after: State) -> Bool {
  after.openings.all_changes(before.openings, (_, _, new_row) => {
    row = new_row else return true
    row.boats().all(boat => boat.can_pass_at(row.slot.span.start))
  })
}

fn is_filed_by_start(before: State, after: State) -> Bool {
  after.openings.all_changes(before.openings, (key, _, new_row) => {
    row = new_row else return true
    key == key_of(row.bridge, row.slot) and row.slot.day == dutch_time.date(row.slot.span.start)
  })
}

fn keeps_apart(before: State, after: State) -> Bool {
  after.openings.all_changes(before.openings, (key, old_row, new_row) => {
    row = new_row else return true
    row.is_emergency()
      or old_row?.slot.span == row.slot.span
      or after.is_clear_of_neighbors(key, row.slot.span)
  })
}

// Whether this opening is clear of the ordinary ones that come just before and after it.
fn State.is_clear_of_neighbors(self, key: OpeningKey, span: Span) -> Bool {
  for row in @openings.all().under(key.0).before(key).reversed() {
    earlier = row.value()
    if earlier.is_emergency() { continue }
    if earlier.slot.span.end > span.start { return false }
    break
  }

  @openings.all()
    .under(key.0)
    .after(key)
    .before((key.0, span.end))
    .values()
    .all(later => later.is_emergency())
}

fn keeps_emergencies(before: State, after: State) -> Bool {
  after.openings.all_changes(before.openings, (_, old_row, new_row) => {
    was = old_row else return true
    not was.is_emergency()
      or (new_row is some(row) and row.slot.span == was.slot.span and row.purpose == was.purpose)
  })
}

fn past_only_grows(before: State, after: State, now: Int) -> Bool {
  after.openings.all_changes(before.openings, (_, old_row, new_row) => {
    (was, row) = (old_row?.slot else return true, new_row?.slot else return true)
    was.span.start > now or (row.span.end >= was.span.end and row.delay.charge >= was.delay.charge)
  })
}

fn keeps_past(before: State, after: State, now: Int) -> Bool {
  after.openings.all_changes(
    before.openings,
    ((_, start, _), _, new_row) => new_row is not none or start > now,
  )
}
