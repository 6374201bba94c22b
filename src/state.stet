// The stored data, and the ways to read and change it.
part state/allowances, state/old_allowances, state/rules

import error
import tasks
import time { Date }
import server/rules
import server/saved_state { Tx }
import server/store
import ./accounts
import ./boats { Boat, opening_seconds }
import ./dutch_time
import ./plan { Plan }
import ./queue { Queue }
import ./schedule { Schedule, Slot, Span }

const bridge_id_characters = ascii_set("abcdefghijklmnopqrstuvwxyz0123456789-")

// The name of a bridge in a path, such as "magere-brug".
pub type BridgeId = Text
  where 1 <= it.size <= 64 and it.bytes.all(byte => bridge_id_characters.has(byte))

pub type Purpose = boats(List<Boat>) | emergency(reason: Text)

pub data Opening {
  bridge: Text,
  slot: Slot,
  purpose: Purpose,
  keeper: Text,  // A name, so that the record still says who asked once their account is gone.
  requested_at: Int,

  // What was left of its queue at the latest plan that was entered while it was the last to have
  // begun, or none if no plan was. This has two uses:
  // - That plan's traffic only applies to the queue from there on (`latest_queue`).
  // - It marks that a plan came after the start, which makes a join too late
  //   (`began_under_earlier_plan`). So it's set even if the plan changes nothing.
  queue_at_new_plan: Queue? = none,
}

fn Opening.latest_queue(self) -> Queue { @queue_at_new_plan else @slot.delay.longest }

pub fn Opening.boats(self) -> List<Boat> {
  match @purpose {
    :boats(boats) => boats
    :emergency(_) => []
  }
}

pub fn Opening.is_emergency(self) -> Bool { @purpose is :emergency(_) }

// An opening's length supposes that all of its boats are there once the bridge is up.
pub fn Opening.is_up(self, plan: Plan, now: Int) -> Bool {
  now >= min(@slot.span.start + plan.raising_seconds, @slot.span.end)
}

// The bridge, the start and the id, which is the order in which openings are charged.
type OpeningKey = (Text, Int, Int)

fn key_of(bridge: Str, slot: Slot) -> OpeningKey { (bridge, slot.span.start, slot.span.id) }

pub data OpeningIndexes { id: store.Index<(Text, Int)>, day: store.Index<(Text, Date)> }

pub OpeningIndexes is store.Indexes<OpeningKey, Opening> {
  fn add_keys(edit self, key: OpeningKey, opening: Opening) {
    @id.add_unique((key.0, key.2))
    @day.add((key.0, opening.slot.day))
  }
}

pub type State {
  pub readonly bridges: store.Table<Text, Plan> = store.Table(),
  pub waiting: store.Table<(Text, Int), Boat> = store.Table(),  // by bridge and id
  pub readonly openings: store.Table<OpeningKey, Opening, store.OnDisk, OpeningIndexes> =
    store.Table(),
  charged: store.Table<(Text, Date), Int> = store.Table(),     // each day's total
  allowances: store.Table<(Text, Date), Int> = store.Table(),  // by the day from which each held
  last_id: Int = 0,
}

pub State is store.Tables

pub const database = saved_state.Database<State>.new()

pub fn State.plan(self, bridge: Str) -> Plan { error.found(@bridges.get(bridge)) }

pub fn State.set_plan(edit self, bridge: Str, take plan: Plan, now: Int) {
  if @last_begun(bridge, now) is some(last) {
    left = queue.left_by(@plan(bridge).traffic, last.latest_queue(), now)
    @save(Opening { ..last, queue_at_new_plan: left })
  }

  @start_allowance(bridge, plan.daily_allowance, dutch_time.date(now))
  @bridges.put(bridge, plan)
}

// In the order that they were entered.
pub fn State.waiting_boats(self, bridge: Str) -> List<Boat> {
  @waiting.all().under(bridge).values()
}

pub fn State.find_waiting(self, bridge: Str, ids: [Int]) -> List<Boat> {
  ids.map(id => {
    @waiting.get((bridge, id))
      else fail error.conflict("Boat {id} isn't waiting here.", code: "not_waiting")
  })
}

// Takes those of these boats that need an opening off the waiting list, and returns them.
pub fn State.take_tall_boats(edit self, bridge: Str, boats: [Boat]) -> List<Boat> {
  plan = @plan(bridge)
  tall = boats.filter(boat => boat.needs_opening(plan))
  for boat in tall { @waiting.remove((bridge, boat.id)) }
  tall
}

// Ids count up, so they give the order in which things were entered.
pub fn State.next_id(self) -> Int { @last_id + 1 }

pub fn State.new_id(edit self) -> Int {
  @last_id = @next_id()
  @last_id
}

pub fn State.opening(self, bridge: Str, id: Int) -> Opening {
  error.found(@openings.find(it => it.id, (bridge, id))).1
}

pub fn State.openings_after(self, bridge: Str, second: Int) -> List<Opening> {
  @openings.all().under(bridge).after((bridge, second)).values()
}

fn State.last_begun(self, bridge: Str, second: Int) -> Opening? {
  @openings.all().under(bridge).through((bridge, second)).reversed().limit(1).values().first()
}

// The present plan mustn't time, charge or pay for such an opening. Only ask before it has ended.
pub fn State.began_under_earlier_plan(self, opening: Opening) -> Bool {
  // A plan only marks the last opening to have begun, which may be an emergency during this one.
  Opening { bridge, slot, .. } = opening
  @openings.all()
    .under(bridge)
    .from(key_of(bridge, slot))
    .before((bridge, slot.span.end))
    .values()
    .any(it => it.queue_at_new_plan is not none)
}

pub fn State.charged_on(self, bridge: Str, day: Date) -> Int { @charged.get((bridge, day)) else 0 }

// The schedule of the openings that start after this second.
pub fn State.schedule_after(self, bridge: Str, second: Int) -> Schedule {
  totals = @charged.all().under(bridge).from((bridge, dutch_time.date(second))).to_list()
  Schedule {
    plan: @plan(bridge),
    previous: @last_begun(bridge, second)?.latest_queue() else queue.never_stopped,
    slots: @openings_after(bridge, second).map(opening => opening.slot),
    charged: Map.of(totals, (((_, day), total)) => (day, total)),
  }
}

// Each day's total has moved by as much as its openings' charges.
spec fn State.totals_follow(self, was: State) -> Bool {
  every day: (Text, Date) {
    moved = @openings.sum_change(was.openings, row => if (row.bridge, row.slot.day) == day {
      row.slot.delay.charge
    } else {
      0
    })

    moved is some(amount) and amount == (@charged.row(day) else 0) - (was.charged.row(day) else 0)
  }
}

// Adds or replaces an opening, and keeps its day's total right.
pub fn State.save(edit self, take opening: Opening) {
  claim @totals_follow(old self)

  key = key_of(opening.bridge, opening.slot)
  @refund(key)
  @add_charge(opening.bridge, opening.slot.day, opening.slot.delay.charge)
  @openings.put(key, opening)
}

// Removes an opening, and puts its boats back on the waiting list.
pub fn State.cancel(edit self, opening: Opening) {
  claim @totals_follow(old self)

  key = key_of(opening.bridge, opening.slot)
  @refund(key)
  @openings.remove(key)
  for boat in opening.boats() { @waiting.insert((opening.bridge, boat.id), boat) }
}

// The bridge has the same openings, each for the same boats or emergency.
spec fn State.keeps_purposes(self, was: State, bridge: Str) -> Bool {
  every key: OpeningKey {
    if key.0 == bridge {
      @openings.row(key)?.purpose == was.openings.row(key)?.purpose
    }
  }
}

// Gives saved openings their new charges.
pub fn State.save_slots(edit self, bridge: Str, slots: [Slot]) {
  claim @totals_follow(old self) and @keeps_purposes(old self, bridge)

  for slot in slots {
    opening = @openings.get(key_of(bridge, slot)) else panic("a slot belongs to a saved opening")
    if opening.slot == slot { continue }

    // An opening that a plan has marked can be charged again once the clock is set back. What was
    // left of its old queue no longer applies, and the next opening has to start from the new one.
    @save(Opening { ..opening, slot, queue_at_new_plan: none })
  }
}

// They have the same boats in the same order, and only the one with this id may differ.
spec fn differ_only_in(id: Int, was: Purpose?, purpose: Purpose?) -> Bool {
  if was is some(:boats(before)) and purpose is some(:boats(after)) {
    after.size == before.size and every i, boat in before {
      after[i].id == boat.id and (boat.id == id or after[i] == boat)
    }
  } else {
    purpose == was
  }
}

// The bridge has the same openings, and so the same starts, with only this boat's details changed.
pub spec fn State.keeps_other_boats(self, was: State, bridge: Str, id: Int) -> Bool {
  every key: OpeningKey {
    if key.0 == bridge {
      differ_only_in(id, was.openings.row(key)?.purpose, @openings.row(key)?.purpose)
    }
  }
}

// Puts this boat in place of the one that has its id, in the opening that has this slot.
pub fn State.replace_boat(edit self, bridge: Str, slot: Slot, boat: Boat) {
  claim @keeps_other_boats(old self, bridge, boat.id)

  key = key_of(bridge, slot)
  opening = @openings.get(key) else panic("a slot belongs to a saved opening")
  :boats(boats) = opening.purpose else panic("an emergency has no boats")
  replaced = boats.map(it => if it.id == boat.id { boat } else { it })
  @openings.put(key, Opening { ..opening, purpose: :boats(replaced) })
}

// Takes the charge that's saved under this key, if any, off its day's total.
fn State.refund(edit self, key: OpeningKey) {
  saved = @openings.get(key) else return
  @add_charge(saved.bridge, saved.slot.day, -saved.slot.delay.charge)
}

fn State.add_charge(edit self, bridge: Str, day: Date, amount: Int) {
  @charged.put((bridge, day), @charged_on(bridge, day) + amount)
}
