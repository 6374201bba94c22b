// The routes by which engineers enter bridges, and anyone on the staff reads their days.
import error
import json { Json }
import time { Date }
import server/http { Request, Response }
import server/verbs { Verbs }
import ./accounts { Engineer, Keeper }
import ./bookings
import ./dutch_time
import ./plan { Plan }
import ./state { BridgeId, database }
import ./views { OpeningView }

pub fn add_routes(edit router: http.Router<Text>) {
  router.read("GET /bridges", list)
  router.read("GET /bridges/:bridge", show)
  router.read("GET /bridges/:bridge/days/:day", show_day)

  // allow(mass-assignment): a plan holds only what an engineer enters.
  router.write("PUT /bridges/:bridge", set_plan)
}

type PageSize = Int where 1 <= it <= 200
data Paging is http.Query { from: Text = "", limit: PageSize = 200 }

data BridgeName is Json { id: Text, name: Text }
data BridgeList is Json { bridges: List<BridgeName>, next: Text? }

fn list(_: Keeper, request: Request, paging: Paging) -> BridgeList {
  database.read(request, state => {
    page = state.bridges.all()
      .page(paging.from, paging.limit, (id, plan) => BridgeName { id, name: plan.name })
    BridgeList { bridges: page.items, next: page.next }
  })
}

fn show(_: Keeper, request: Request, bridge: BridgeId) -> Plan {
  database.read(request, state => state.plan(bridge))
}

// Openings that haven't begun keep their start, and are timed and charged again by the new plan.
fn set_plan(engineer: Engineer, request: Request, bridge: BridgeId, plan: Plan) -> Response {
  database.write(request, engineer.caller, (state, tx) => {
    is_new = not state.bridges.has(bridge)
    now = dutch_time.second_of(tx.now)
    spans = bookings.spans_under(plan, state.openings_after(bridge, now))
    state.set_plan(bridge, plan, now)
    state.save_slots(bridge, state.schedule_after(bridge, now).charge(spans))
    http.json_of(if is_new { 201 } else { 200 }, plan)
  })
}

data DayView is Json {
  day: Date,
  allowance: Int,
  charged: Int,
  allowance_left: Int,
  openings: List<OpeningView>,
  next: Text?,
}

fn show_day(_: Keeper, request: Request, bridge: BridgeId, day: Date, paging: Paging) -> DayView {
  now = dutch_time.second_of(Clock.now())
  database.read(request, state => {
    allowance = error.found(state.allowance_on(bridge, day, now))
    charged = state.charged_on(bridge, day)
    rows = state.openings.all_with_key(it => it.day, (bridge, day))
    page = rows.page(paging.from, paging.limit, (_, opening) => views.opening_view(opening))
    DayView {
      day,
      allowance,
      charged,
      allowance_left: allowance - charged,
      openings: page.items,
      next: page.next,
    }
  })
}
