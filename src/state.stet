// The stored data, and the rules that every change to it has to follow.
import error
import server/saved_state { Tx }
import server/store
import ./accounts
import ./boats { Boat }
import ./plan { Plan }

const bridge_id_characters = ascii_set("abcdefghijklmnopqrstuvwxyz0123456789-")

// The name of a bridge in a path, such as "magere-brug".
pub type BridgeId = Text
  where 1 <= it.size <= 64 and it.bytes.all(byte => bridge_id_characters.has(byte))

pub type State {
  pub bridges: store.Table<Text, Plan> = store.Table(),
  pub waiting: store.Table<(Text, Int), Boat> = store.Table(),  // by bridge and id
  last_id: Int = 0,
}

pub State is store.Tables

pub const database = saved_state.Database<State>.new()

pub fn State.plan(self, bridge: Str) -> Plan { error.found(@bridges.get(bridge)) }

// In order of arrival.
pub fn State.waiting_boats(self, bridge: Str) -> List<Boat> {
  @waiting.all().under(bridge).values()
}

// Ids count up, so they give the order in which things were entered.
pub fn State.new_id(edit self) -> Int {
  @last_id += 1
  @last_id
}

pub State is saved_state.Stored {
  keeps_members = true

  // This runs after every change. If a rule is broken, nothing is saved.
  fn rules(before: State, after: State, edit tx: Tx) {
    State { bridges, waiting: _, last_id: _ } = after

    is_engineer = tx.role >= accounts.Role.engineer.rank
    keeps_plans = bridges.all_changes(before.bridges, (_, _, _) => false)
    tx.guard_rule("only an engineer changes a plan", is_engineer or keeps_plans)
  }
}
