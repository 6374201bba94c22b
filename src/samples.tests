// Values that several modules' tests use.
import json
import time
import ./boats { Boat }
import ./dutch_time
import ./plan { Plan }

pub fn second(timestamp: Str) -> Int {
  dutch_time.second_of(time.parse(timestamp) else panic("that's not a timestamp"))
}

// A time such as "10:30:00" on Monday 1 March 2027, the day on which scenes begin.
pub fn monday(clock: Str) -> Int { second("2027-03-01T{clock}+01:00") }

// By day, stopping this road for r seconds costs r * r / 8 vehicle-seconds, and the queue clears
// r / 2 seconds later. In the rush hour it costs r * r / 2, and in the evening r * r / 20.
pub const plan_json = """
  \{"name":"Magere Brug","clearance_cm":250,"raising_seconds":60,"lowering_seconds":60,
  "boat_gap_seconds":20,"daily_allowance":50000,
  "traffic":\{"capacity_per_hour":1800,"flows":[
  \{"from":"00:00","vehicles_per_hour":300},\{"from":"06:00","vehicles_per_hour":600},
  \{"from":"16:00","vehicles_per_hour":1200},\{"from":"19:00","vehicles_per_hour":300}]},
  "bans":[\{"from":"16:30","until":"18:00","days":["monday","friday"]}]}
  """

pub fn plan() -> Plan {
  json.try_decode<Plan>(plan_json) else panic("the sample is a plan")
}

// It needs the sample bridge to stop the road for 300 seconds.
pub fn boat(id: Int) -> Boat {
  Boat { id, name: "Boat {id}", height_cm: 900, direction: :upstream, passage_seconds: 180 }
}
