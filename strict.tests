import json { RawJson, Tree }

data Sample is Json {
  unread: RawJson,
  tree: Tree = :null,
  count: Int = 0,
  note: Text = "",
  tags: List<Text> = [],
  sizes: Map<Text, Int> = Map(),
  at: Moment?,
}

// `json.decode_strict` refuses both.
fn any_unread() -> Text {
  each(`{"a":1, "a":2}`, "[".repeat(10_001) + "]".repeat(10_001))
}

fn beside(unread: Str, member: Str) -> Text {
  each("\{\"unread\":{unread}, {member}\}", "\{{member}, \"unread\" :{unread}\}")
}

test "unread JSON is kept as it was written, whatever the order and spacing around it" {
  unread = any_unread()
  sample = decode_excusing_unread<Sample>(beside(unread, `"tree": {"a": {"a": 1}}`))
  expect sample.unread.text() == unread and sample.tree.json() == `{"a":{"a":1}}`
}

// This pins the order of `json.decode_strict`'s errors, which strict.stet relies on.
test "unread JSON excuses no fault in what's read" {
  fault = each(
    `"other":1`,
    `"count":1.0`,
    `"count":1,"count":1`,
    `"note":"\ud83d"`,
    `"tags":null`,
    `"sizes":{"a":1,"a":1}`,
    `"at":5`,
    `"tree":{"a":1,"a":1}`,
    `"tree":[{"a":{},"\u0061":{}}]`,
    `"tree":"\ud83d"`,
  )

  expect decode_excusing_unread<Sample>(beside(any_unread(), fault)) fails json.Error { .. }
}

test "only a name that comes twice in one object is a repeat" {
  expect repeats_in(`[{"a":"a","b":{"a":1},"c":["a","a"]},{"a":"\":{\\"}]`) == 0
  expect repeats_in(`{"a":{"b":1,"b":2},"\\":"}", "\\" :1,"\u0061":1,"a":1}`) == 4
}
