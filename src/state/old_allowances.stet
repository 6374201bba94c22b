// Repairs the history of allowances that an earlier version saved. In that version, a new plan left
// behind any rows that a fast clock had dated after it. This one's history always ends with the
// present allowance, so the repair only has to run when the server starts.
part of state

fn repair_old_data() {
  if not database.state().has_leftover_allowances() { return }
  database.change(
    rules.no_caller(),
    (state, tx) => state.remove_leftover_allowances(day_of(tx.now)),
  )
}

// The keys of the rows that come after the last one with the present allowance.
fn State.leftover_keys(self, bridge: Str) -> List<(Text, Date)> {
  present = @plan(bridge).daily_allowance
  var keys = List<(Text, Date)>()
  for row in @allowances.all().under(bridge).reversed() {
    if row.value() == present { break }
    keys.push(row.key())
  }

  keys
}

fn State.has_leftover_allowances(self) -> Bool {
  @bridges.all().keys().any(bridge => not @leftover_keys(bridge).is_empty())
}

fn State.remove_leftover_allowances(edit self, today: Date) {
  for bridge in @bridges.all().keys() {
    keys = @leftover_keys(bridge)
    if keys.is_empty() { continue }
    for key in keys { @allowances.remove(key) }
    @allowances.put((bridge, today), @plan(bridge).daily_allowance)
  }
}
