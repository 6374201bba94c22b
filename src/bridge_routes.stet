// The routes by which engineers enter bridges.
import server/http { Request, Response }
import server/verbs { Verbs }
import ./accounts { Engineer, Keeper }
import ./plan { Plan }
import ./state { BridgeId, database }

pub fn add_routes(edit router: http.Router<Text>) {
  router.read("GET /bridges/:bridge", show)

  // allow(mass-assignment): a plan holds only what an engineer enters.
  router.write("PUT /bridges/:bridge", set_plan)
}

fn show(_: Keeper, request: Request, bridge: BridgeId) -> Plan {
  database.read(request, state => state.plan(bridge))
}

fn set_plan(engineer: Engineer, request: Request, bridge: BridgeId, plan: Plan) -> Response {
  database.write(request, engineer.caller, (state, _) => {
    is_new = not state.bridges.has(bridge)
    state.bridges.put(bridge, plan)
    http.json_of(if is_new { 201 } else { 200 }, plan)
  })
}
