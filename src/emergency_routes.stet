// The route by which keepers open a bridge for an emergency.
import json { Json }
import server/http { Request, Response }
import server/saved_state { Tx }
import server/verbs { Verbs }
import ./accounts { Keeper, keeper_name }
import ./dutch_time
import ./json_strings
import ./schedule { Span }
import ./state { BridgeId, Opening, State, database }
import ./views

pub fn add_routes(edit router: http.Router<Text>) {
  router.write("POST /bridges/:bridge/emergencies", open_for_emergency)
}

type EmergencySeconds = Int where 1 <= it <= 86_400

// It names no boats, so that nothing on the waiting list can stand in its way.
data Emergency is Json { passage_seconds: EmergencySeconds, reason: Text? = none }

// Rule 5. The server's usual reader refuses text that's miswritten, and can't be given a mended
// body. It still reads all the others, so that their errors are worded like any other route's.
fn read_emergency(body: [u8], usual: http.Later<Emergency>) -> Emergency {
  mended = json_strings.mend(body)
  is_miswritten = mended.bytes != body or json.has_lone_surrogate(body)
  if is_miswritten { read_mended(mended) } else { usual.read() }
}

// `decode_strict` would refuse half a surrogate pair. `decode` reads that as U+FFFD, but it skips
// unknown fields, so Emergency's have to be listed here.
fn read_mended(mended: Str) -> Emergency {
  parsed = json.parse_with(mended, json.Options { from_request: true })
  parsed.deny_unknown_names(["passage_seconds", "reason"])
  parsed.root().decode<Emergency>()
}

fn open_for_emergency(
  keeper: Keeper,
  request: Request,
  bridge: BridgeId,
  body: http.Body,
  usual: http.Later<Emergency>,
) -> Response {
  sent = read_emergency(body.bytes, usual)
  database.write(request, keeper, (state, tx) => {
    claim if succeeds { Tx.allow_when_full called }  // No test runs the store short of room.

    tx.allow_when_full()
    opening =
      record_emergency(edit state, bridge, sent, keeper_name(tx), dutch_time.second_of(tx.now))
    http.json_of(201, views.opening_view(opening))
  })
}

fn record_emergency(
  edit state: State,
  bridge: Str,
  sent: Emergency,
  keeper: Str,
  now: Int,
) -> Opening {
  // Nothing refuses it at a bridge that has a plan. It starts at once, lasts as asked, and is
  // saved.
  claim if (old state).bridges.row(bridge) is some(plan) {
    succeeds
      and result.slot.span.start == now
      and result.slot.span.end
        == now + plan.raising_seconds + sent.passage_seconds + plan.lowering_seconds
      and state.openings.row((bridge, now, result.slot.span.id)) is some(saved)
      and saved.purpose == :emergency(sent.reason else "")
  }

  schedule = state.schedule_after(bridge, now)
  end = now + schedule.plan.stop_seconds(sent.passage_seconds)
  quote = schedule.quote(Span { id: state.new_id(), start: now, end })
  opening = Opening {
    bridge,
    slot: quote.slot,
    purpose: :emergency(sent.reason else ""),
    keeper,
    requested_at: now,
  }

  state.save(opening)
  state.save_slots(bridge, quote.slots)
  opening
}
