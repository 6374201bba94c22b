// Values that several modules' tests use.
import json
import time
import ./boats { Boat }
import ./dutch_time { ClockTime }
import ./plan { Ban, Plan }
import ./traffic { Band, Capacity, Flow, Traffic }

pub fn second(timestamp: Str) -> Int {
  dutch_time.second_of(time.parse(timestamp) else panic("that's not a timestamp"))
}

// A time such as "10:30:00" on Monday 1 March 2027, the day on which scenes begin.
pub fn monday(clock: Str) -> Int { second("2027-03-01T{clock}+01:00") }

// By day, stopping this road for r seconds costs r * r / 8 vehicle-seconds, and the queue clears
// r / 2 seconds later. In the rush hour it costs r * r / 2, and in the evening r * r / 20.
pub const plan_json = """
  \{"name":"Magere Brug","clearance_cm":250,"raising_seconds":60,"lowering_seconds":60,
  "boat_gap_seconds":20,"daily_allowance":50000,
  "traffic":\{"capacity_per_hour":1800,"flows":[
  \{"from":"00:00","vehicles_per_hour":300},\{"from":"06:00","vehicles_per_hour":600},
  \{"from":"16:00","vehicles_per_hour":1200},\{"from":"19:00","vehicles_per_hour":300}]},
  "bans":[\{"from":"16:30","until":"18:00","days":["monday","friday"]}]}
  """

// To vary a plan, name what differs, as in `Plan { ..samples.plan(), clearance_cm: 400 }`.
pub fn plan() -> Plan {
  json.try_decode<Plan>(plan_json) else panic("the sample is a plan")
}

pub fn daily_ban_plan() -> Plan { Plan { ..plan(), bans: [daily_ban("16:30", "18:00")] } }

// An opening costs the same at any hour, and is never banned.
pub fn steady_plan() -> Plan { Plan { ..plan(), traffic: road([("00:00", 600)]), bans: [] } }

pub fn daily_ban(from: Str, until: Str) -> Ban {
  Ban { from: clock_time(from), until: clock_time(until) }
}

// Each flow is a time such as "06:00", and the vehicles an hour from then on.
pub fn road(flows: [(Str, Flow)], capacity_per_hour: Capacity = 1_800) -> Traffic {
  bands = flows.map(((from, flow)) => Band { from: clock_time(from), vehicles_per_hour: flow })
  Traffic { capacity_per_hour, flows: bands }
}

fn clock_time(text: Str) -> ClockTime {
  ClockTime.read(text) else panic("that's not a time of day")
}

// Only the first of these heights fits under the sample bridge.
pub type NearClearance = Int where 249 <= it <= 252

// It needs the sample bridge to stop the road for 300 seconds.
pub fn boat(id: Int) -> Boat {
  Boat { id, name: "Boat {id}", height_cm: 900, direction: :upstream, passage_seconds: 180 }
}
