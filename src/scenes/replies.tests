// Reads the parts of replies that several subjects' scenes look at.
import json
import server/scenarios { Reply, TestClient }
import ./helpers { ask_for_choices, day_report, id_of, today, tomorrow }

pub fn value_at<T: json.Json + Owned>(reply: Reply, path: Str) -> T {
  json.try_decode<T>(reply.json_at(path)) else panic("that part of the reply has another shape")
}

pub data BoatId is json.Json { id: Int }

// An opening in a day's report.
pub data Recorded is json.Json {
  id: Int,
  start: Text,
  end: Text,
  charge: Int,
  is_emergency: Bool,
  boats: List<BoatId>,
}

pub fn todays_openings(keeper: TestClient) -> List<Recorded> {
  value_at<List<Recorded>>(day_report(keeper, today), "openings")
}

// A choice, or a `join_instead`.
pub data Way is json.Json {
  kind: Text,
  id: Int? = none,
  start: Text,
  end: Text,
  added_waiting: Int,
}

pub fn choices_for(keeper: TestClient, boats: [Int]) -> List<Way> {
  value_at<List<Way>>(ask_for_choices(keeper, boats), "choices")
}

// The times are tomorrow's.
pub fn open_later(start: Str, end: Str, added_waiting: Int) -> Way {
  Way { kind: "open_later", start: tomorrow.at(start), end: tomorrow.at(end), added_waiting }
}

// One more sample boat joins a daytime opening, which adds 20 seconds to it.
pub fn joining(booked: Reply, start: Str, end: Str) -> Way {
  Way { ..open_later(start, end, 1_550), kind: "join", id: id_of(booked) }
}

pub fn join_instead(refused: Reply) -> Way? {
  if not refused.body.contains("join_instead") { return none }
  some(value_at<Way>(refused, "join_instead"))
}

// A refusal's `next_time` and then its `cheaper_time`, if it has them, as in "10:05 for 33750".
pub fn offers_in(refused: Reply) -> List<Text> {
  ["next_time", "cheaper_time"].filter(field => refused.body.contains(field)).map(field => {
    "{refused.text_at("{field}.start")[11..16]} for {refused.int_at("{field}.added_waiting")}"
  })
}
