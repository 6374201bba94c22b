// Reads the parts of replies that several subjects' scenes look at.
import json
import server/scenarios { Reply }

pub fn value_at<T: json.Json + Owned>(reply: Reply, path: Str) -> T {
  json.try_decode<T>(reply.json_at(path)) else panic("that part of the reply has another shape")
}

pub data BoatId is json.Json { id: Int }
