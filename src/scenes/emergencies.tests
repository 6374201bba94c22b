// Emergency openings, and how their bodies are read.
import json
import server/scenarios { Reply, TestClient, power_loss, start, wait }
import ../samples { monday, second, steady_plan }
import ./helpers {
  NewBoat, add_boat, ask, day_report, emergency, magere, set_up_bridge, today, with_server,
}

with scenarios

test "an emergency is allowed and recorded in a ban, and when the allowance is gone" {
  with_server(() => {
    keeper = set_up_bridge()
    wait(7h)
    expect emergency(keeper, 480).int_at("charge") == 600 * 600 / 2
    wait(45m)
    expect emergency(keeper).int_at("charge") == 300 * 300 / 2

    power_loss()
    start([])
    report = day_report(keeper, today)
    expect report.int_at("allowance_left") == 50_000 - 180_000 - 45_000
    expect report.text_at("openings.1.emergency_reason") == "fireboat"
    expect ask(keeper, [add_boat(keeper)], today.at("22:00:00")).text_at("reason")
      == "over_allowance"
  })
}

test "an emergency may overlap other openings, which stand, and no second is charged twice" {
  with_server(() => {
    keeper = set_up_bridge()
    expect ask(keeper, [add_boat(keeper)], today.at("10:05:00")).status() == 201
    started = emergency(keeper, 360)
    expect emergency(keeper).int_at("charge") == 0

    // The road is stopped from the emergency's start until 10:10.
    stopped = monday("10:10:00") - second(started.text_at("start"))
    charged = day_report(keeper, today).int_at("charged")
    expect charged == 480 * 480 / 8 + (stopped * stopped - 480 * 480).ceil_div(8)
  })
}

test "an emergency during another opening shows the queue at that one's end as left over" {
  with_server(() => {
    keeper = set_up_bridge(steady_plan())
    expect ask(keeper, [add_boat(keeper)]).status() == 201
    wait(each(0s, 59s))
    reply = emergency(keeper, 60)
    expect reply.status() == 201
    expect reply.int_at("charge") == 0 and reply.int_at("vehicles_left_over") == 50
  })
}

// Each run has a different fault: a crash, a power loss, a full disk or a failed sync.
test "whatever fails, an acknowledged emergency is kept, and a retry doesn't record it twice" {
  set_time_limit(120s)
  with_server(() => {
    keeper = set_up_bridge().with_header("idempotency-key", "fire")
    reply = simulate(() => emergency(keeper))
    if reply.end is :status(201) {
      expect day_report(keeper, today).int_at("openings.size") == 1
    }

    expect emergency(keeper).status() == 201
    report = day_report(keeper, today)
    expect report.int_at("openings.size") == 1 and report.int_at("charged") == 11_250
  })
}

test "an emergency whose reason is null is recorded like one without a reason" {
  with_server(() => {
    keeper = set_up_bridge()
    reply = keeper.post("{magere}/emergencies", `{"passage_seconds": 240, "reason": null}`)
    expect reply.status() == 201
    expect second(reply.text_at("end")) - second(reply.text_at("start")) == 360
    expect reply.int_at("charge") == 16_200 and reply.text_at("emergency_reason") == ""
    expect day_report(keeper, today).json_at("openings") == "[{reply.body}]"

    start([])
    expect day_report(keeper, today).json_at("openings") == "[{reply.body}]"
  })
}

type LongPassage = Int where 1 <= it <= 86_400

// A field of type T?? is left out if it's none, and is null if it's some(none).
data SentEmergency is json.Json { passage_seconds: LongPassage, reason: Text?? }

test "an emergency is recorded as it was sent, whether its reason is given, left out or null" (
  emergencies: [SentEmergency; 4],
) {
  set_time_limit(120s)
  with_server(() => {
    keeper = set_up_bridge()
    for index, sent in emergencies {
      expect keeper.post("{magere}/emergencies", json.encode(sent)).status() == 201
      (report, at) = (day_report(keeper, today), "openings.{index}")
      expect report.text_at("{at}.emergency_reason") == ((sent.reason else none) else "")
      expect second(report.text_at("{at}.end")) - second(report.text_at("{at}.start"))
        == 60 + sent.passage_seconds + 60
    }
  })
}

test "an emergency needs a passage, and a reason that's given has to be text" {
  with_server(() => {
    keeper = set_up_bridge()
    for body in [
      `{"passage_seconds": 240, "reason": 7}`,
      `{"passage_seconds": 240, "reason": []}`,
      `{"passage_seconds": 240, "reason": ["fireboat"]}`,
      `{"passage_seconds": null}`,
      `{"passage_seconds": 0, "reason": null}`,
      `{"reason": null}`,
    ] {
      expect keeper.post("{magere}/emergencies", body).status() == 400
    }

    expect day_report(keeper, today).int_at("openings.size") == 0
  })
}

// Posts a body in which these bytes take the place of each %.
fn post_with_bytes(client: TestClient, path: Str, body: Str, bytes: [u8]) -> Reply {
  client.call_with_bytes("POST", "{magere}/{path}", body.bytes.replace("%", bytes))
}

fn emergency_for(keeper: TestClient, reason: [u8]) -> Reply {
  post_with_bytes(keeper, "emergencies", `{"passage_seconds": 60, "reason": "%"}`, reason)
}

const latin1_patient: List<u8> = concat(["pati", [0xEB], "nt"])

test "an emergency's reason gets U+FFFD for what can't be read, and keeps the rest" {
  with_server(() => {
    keeper = set_up_bridge()
    reasons: List<(List<u8>, Text)> = [
      (copy `brand \ud83d`.bytes, "brand \u{FFFD}"),
      (latin1_patient, "pati\u{FFFD}nt"),
      (copy "patiënt 🚒".bytes, "patiënt 🚒"),
      (copy `pati\u00ebnt \ud83d\ude92`.bytes, "patiënt 🚒"),
    ]
    for index, (sent, _) in reasons {
      retrying = keeper.with_header("idempotency-key", "fire-{index}")
      for _ in 0..2 { expect emergency_for(retrying, sent).status() == 201 }
    }

    power_loss()
    start([])
    report = day_report(keeper, today)
    expect report.int_at("openings.size") == reasons.size
    for index, (_, kept) in reasons {
      expect report.text_at("openings.{index}.emergency_reason") == kept
    }
  })
}

type Control = u8 where it < 0x20
type NotAscii = u8 where it >= 0x80
type Surrogate = Int where 0xD800 <= it <= 0xDFFF
type KeptBytes = Int where 1 <= it <= 3
type KeptDigits = Int where 0 <= it <= 3

// A way in which a client may write one character of a reason.
type Written =
  | proper(Char)
  | unescaped(Control)
  | latin1(NotAscii)
  | cut_utf8(KeptBytes)
  | half_pair(Surrogate)
  | cut_escape(KeptDigits)
  | stray_backslash

// What's sent, and what should be recorded.
fn Written.sent_and_kept(self) -> (List<u8>, Text) {
  match self {
    :proper(char) => {
      quoted = json.quote("{char}")
      (copy quoted.bytes[1..quoted.size - 1], "{char}")
    }
    :unescaped(byte) => ([byte], "{Char(byte)}")
    :latin1(byte) => ([byte], "\u{FFFD}")
    :cut_utf8(size) => (copy "🚒".bytes[..size], "\u{FFFD}")
    :half_pair(half) => ("\\u{half.hex(4)}".into_bytes(), "\u{FFFD}")
    :cut_escape(digits) => (copy `\ud83d\ude92`.bytes[..8 + digits], "\u{FFFD}\u{FFFD}")
    :stray_backslash => (copy `\x`.bytes, "\u{FFFD}x")
  }
}

test "however an emergency's reason is written, all that can be read of it is recorded" (
  reasons: [[Written; 4]; 6],
  noise: [u8; 200],
) {
  set_time_limit(120s)
  with_server(() => {
    keeper = set_up_bridge()
    for reason in reasons {
      // The spaces keep two broken characters from making a whole one.
      parts = reason.map(written => written.sent_and_kept())
      reply = emergency_for(keeper, parts.flat_map(part => concat([" ", part.0])))
      expect reply.status() == 201
      expect reply.text_at("emergency_reason") == parts.map(part => " {part.1}").join("")
    }

    // A quote would end the reason.
    noisy = emergency_for(keeper, concat(["fire", noise.filter(byte => byte != '"'), " boat"]))
    expect noisy.status() == 201
    kept = noisy.text_at("emergency_reason")
    expect kept.starts_with("fire") and kept.ends_with(" boat")
  })
}

test "an emergency is refused if the quotes don't show where its reason ends" {
  with_server(() => {
    keeper = set_up_bridge(steady_plan())
    for body in [
      `{"passage_seconds": 60, "reason": "brand \"}`,
      `{"passage_seconds": 60, "reason": "de "Jan" brandt"}`,
    ] {
      expect keeper.post("{magere}/emergencies", body).status() == 400
    }

    expect day_report(keeper, today).int_at("openings.size") == 0
  })
}

test "all but the text of an emergency's reason is read strictly" {
  with_server(() => {
    keeper = set_up_bridge()
    for body in [
      `{"passage_seconds": 60, "boats": [1]}`,
      `{"passage_seconds": 60, "reason": 112}`,
      `{"passage_seconds": 60, "reason": NaN}`,
      `{"passage_seconds": 60, "reason": %}`,
      `{"passage_seconds": 60, "reason": ["%"]}`,
      `{"passage_seconds": 60, "reason": "%", "boats": [1]}`,
      `{"passage_seconds": 60, "reason": "%", "passage_seconds": 600}`,
      `{"passage_seconds": 60, "%": null}`,
      `{"passage_seconds": 0, "reason": "%"}`,
      `{"passage_seconds": "60", "reason": "%"}`,
      `{"passage_seconds": 60, "reason": "%",}`,
      `{"passage_seconds": 60, "reason": "%"} // a comment`,
      `{"passage_seconds": 60, "reason": "%`,
      `[60, "%"]`,
    ] {
      for text in [copy "fire".bytes, copy `\ud83d`.bytes, latin1_patient] {
        expect post_with_bytes(keeper, "emergencies", body, text).status() == 400
      }
    }

    expect day_report(keeper, today).int_at("openings.size") == 0

    boat = json.encode(NewBoat { name: "%" })
    expect post_with_bytes(keeper, "boats", boat, latin1_patient).status() == 400
    expect post_with_bytes(keeper, "boats", boat, `\ud83d`).status() == 400
  })
}
