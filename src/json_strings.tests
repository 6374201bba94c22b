import json

test "JSON that's well formed is left as it is" (texts: List<Text>) {
  written = json.pretty(json.encode(texts))
  expect mend(written) == written
}

expect mend(`["\\", "\/\u00EBa", "\u00e"]`) == `["\\", "\/\u00EBa", "\ufffd"]`
