// Reads the parts of replies that several subjects' scenes look at.
import json
import server/scenarios { Reply, TestClient }
import ./helpers { day_report, today }

pub fn value_at<T: json.Json + Owned>(reply: Reply, path: Str) -> T {
  json.try_decode<T>(reply.json_at(path)) else panic("that part of the reply has another shape")
}

pub data BoatId is json.Json { id: Int }

// An opening in a day's report.
pub data Recorded is json.Json {
  id: Int,
  start: Text,
  end: Text,
  charge: Int,
  is_emergency: Bool,
  boats: List<BoatId>,
}

pub fn todays_openings(keeper: TestClient) -> List<Recorded> {
  value_at<List<Recorded>>(day_report(keeper, today), "openings")
}
