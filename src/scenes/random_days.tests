// Random days of work, whose charges are compared with the model of the road. Other scenes use the
// same check, and take the breaks at the end of this file between their own steps.
import time
import server/scenarios { TestClient, wait }
import ../plan { Plan }
import ../road_model
import ../samples { monday, second }
import ./helpers {
  NewBoat, add_boat, ask, cancel, correct, day_report, emergency, enter_plan, id_of, join, log_in,
  passage_json, set_up_bridge, today, with_server,
}
import ./replies { todays_openings }

with scenarios

// The day's charges agree with the model, and its ordinary openings are apart and outside the ban.
pub fn check_todays_openings(keeper: TestClient) {
  openings = todays_openings(keeper)
  stops = openings.map(opening => (second(opening.start), second(opening.end)))
  charges = road_model.charges(samples.plan().traffic, stops)
  expect openings.map(opening => opening.charge) == charges
  expect charges.sum() == day_report(keeper, today).int_at("charged")

  var last_end = 0
  for index, (start, end) in stops {
    if openings[index].is_emergency { continue }
    expect end <= monday("16:30:00") or start >= monday("18:00:00")
    expect start >= last_end
    last_end = end
  }
}

// One of a list's items, counting round if the list is short.
pub type Pick = Int where 0 <= it <= 3

pub type Passage = Int where 1 <= it <= 200
type Minutes = Int where 0 <= it <= 20

type Step =
  | book(Minutes, Passage)
  | add_to(Pick, Passage)
  | drop(Pick)
  | alarm(Passage)
  | idle(Minutes)
  | share(Minutes, Passage)
  | replan(Minutes)
  | amend(Pick, Passage)

// The id of one of the day's openings, if there are any.
fn pick_opening(keeper: TestClient, pick: Pick) -> Int? {
  openings = todays_openings(keeper)
  if openings.is_empty() { return none }
  openings[pick % openings.size].id
}

fn try_to_cancel(keeper: TestClient, pick: Pick) {
  expect cancel(keeper, pick_opening(keeper, pick) else return).status() is 204 | 409
}

fn from_now(minutes: Minutes) -> Text { time.format(Clock.now() + 1s + 1m * minutes) }

// Asks for an opening, and takes the next time if it's refused and that's on the same day.
fn book(keeper: TestClient, boat: Int, at: Str) {
  reply = ask(keeper, [boat], at)
  if reply.status() == 201 or reply.text_at("next_time.day") != today.date { return }
  taken = ask(keeper, [boat], reply.text_at("next_time.start"))
  expect taken.json_at("opening") == reply.json_at("next_time")
}

// Asks for an opening while another boat waits, and has the last boat that could share it join
// alone.
fn book_and_share(keeper: TestClient, boat: Int, at: Str) {
  _ = add_boat(keeper, NewBoat { passage_seconds: 30 })
  reply = ask(keeper, [boat], at)
  if reply.status() != 201 { return }
  count = reply.int_at("opening.could_share.size")
  if count == 0 { return }
  joined = join(keeper, id_of(reply), [reply.int_at("opening.could_share.{count - 1}.id")])
  expect joined.text_at("decision") == "allowed"
  expect joined.int_at("opening.added_waiting") + reply.int_at("opening.added_waiting")
    <= reply.int_at("opening.added_waiting_if_shared")
}

fn take_step(keeper: TestClient, admin: TestClient, step: Step) {
  match step {
    :book(minutes, passage) =>
      book(keeper, add_boat(keeper, NewBoat { passage_seconds: passage }), from_now(minutes))
    :add_to(pick, passage) => {
      boat = add_boat(keeper, NewBoat { passage_seconds: passage })
      expect join(keeper, pick_opening(keeper, pick) else return, [boat]).status() is 200 | 409
    }
    :drop(pick) => try_to_cancel(keeper, pick)
    :alarm(passage) => expect emergency(keeper, passage).status() == 201
    :idle(minutes) => wait(15s * minutes)
    :share(minutes, passage) => book_and_share(
      keeper,
      add_boat(keeper, NewBoat { passage_seconds: passage }),
      from_now(minutes),
    )
    :replan(slowness) => {
      reply = enter_plan(admin, Plan { ..samples.plan(), raising_seconds: 30 + 10 * slowness })
      expect reply.status() == 200 or reply.text_at("error") == "opening_conflicts"
    }
    :amend(pick, passage) => {
      booked = todays_openings(keeper).flat_map(opening => opening.boats)
      if booked.is_empty() { return }
      reply = correct(keeper, booked[pick % booked.size].id, passage_json(passage))
      expect reply.status() is 200 | 404 | 409
    }
  }
}

test "whatever the staff do, the day's charges agree with a count of each second" (
  steps: [Step; 8],
) {
  set_time_limit(120s)
  with_server(() => {
    (keeper, admin) = (set_up_bridge(), log_in("admin"))
    wait(5h + 50m)  // The flow doubles in ten minutes, and a ban begins in forty.
    var charged_before = 0
    for step in steps {
      take_step(keeper, admin, step)
      charged = day_report(keeper, today).int_at("charged")
      expect step is :alarm(_) | :replan(_) or charged <= max(charged_before, 50_000)
      charged_before = charged
    }

    check_todays_openings(keeper)
  })
}

// Its square is a number of half minutes, so that most pauses are short.
type PauseLength = Int where 0 <= it <= 3

pub type Between = nothing | pause(PauseLength) | alarm(Passage) | drop(Pick)

pub fn take_break(keeper: TestClient, between: Between) {
  match between {
    :nothing => {}
    :pause(length) => wait(30s * length * length)
    :alarm(passage) => expect emergency(keeper, passage).status() == 201
    :drop(pick) => try_to_cancel(keeper, pick)
  }
}
