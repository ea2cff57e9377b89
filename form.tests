import ./tests/editing { edited }

const lot_text = `{"id":0,"key":"ore","data":null,"arrived":1,"expires":9,`
  + `"received":3,"held":2,"withdrawn":1,"discarded":0}`

const line_text = `{"need":0,"lot":0,"taken":1,"returned":0}`
const receipt_text = `{"id":0,"at":2,"note":"","lines":[` + line_text + `]}`
const whole_text = `{"version":1,"lots":[` + lot_text + `],"receipts":[` + receipt_text + `]}`

fn read_text(text: [u8]) -> Books<Text, Text?, Int> fails LoadRefusal { read_books(text) }

test "members may come in any order, with any spacing" {
  shuffled = try json.sort_keys(whole_text)
  expect shuffled != whole_text
  expect read_text(" {json.pretty(shuffled)}\r\n") == read_text(whole_text)
}

test "an expiry may be null or left out" {
  expect read_text(whole_text).lots[0].expires == 9
  expect read_text(
    edited(whole_text, `"expires":9,`, each(`"expires":null,`, `"expires" : null ,`, ""))
  ).lots[0].expires is none
}

test "a text that's cut short, goes on too long or isn't UTF-8 is malformed" {
  for size in 0..whole_text.size { expect read_text(whole_text[..size]) fails :malformed(_) }
  expect read_text(whole_text + "0") fails :malformed(_)

  var damaged = copy whole_text.bytes
  damaged[try whole_text.find_bytes("ore")] = 0xff
  expect read_text(damaged) fails :malformed(_)
}

// Every member that's needed and holds a single value, but the version.
const members: [Str] = [
  `"id":0,"key"`,
  `"key":"ore"`,
  `"data":null`,
  `"arrived":1`,
  `"received":3`,
  `"held":2`,
  `"withdrawn":1`,
  `"discarded":0`,
  `"id":0,"at"`,
  `"at":2`,
  `"note":""`,
  `"need":0`,
  `"lot":0`,
  `"taken":1`,
  `"returned":0`,
]

test "a member that's missing, unknown, repeated or of the wrong type is malformed" {
  place = each(members)
  member = place.cut(',').0
  name = member.cut(':').0
  in_its_place: Text = each("", `"extra":0,` + member, "{member},{member}", "{name}:true")
  text = edited(whole_text, place, place.replace(member, in_its_place))
    .replace(",,", ",")
    .replace("\{,", "\{")
    .replace(",\}", "\}")

  expect json.RawJson.read_json(text) is not none
  expect read_text(text) fails :malformed(_)
}

test "a list is needed, even if it would be empty" {
  text = each(
    `{"version":1,"lots":[]}`,
    `{"version":1,"receipts":[]}`,
    `{"version":1,"lots":null,"receipts":[]}`,
    `{"version":1,"lots":[],"receipts":[],"shelves":[]}`,
    `{"version":1,"lots":[],"receipts":[{"id":0,"at":0,"note":""}]}`,
  )

  expect read_text(text) fails :malformed(_)
}

test "a count has to be an integer that fits in an Int" {
  number = each(
    "9223372036854775808",
    "-9223372036854775809",
    "1e999",
    "2.5",
    "2.0",
    "null",
    `"2"`,
    `"9223372036854775807"`,
  )
  expect read_text(edited(whole_text, `"held":2`, `"held":` + number)) fails :malformed(
    `"lots[0].held": must be an integer that fits in an Int`
  )
}

test "another version is reported, whatever form the rest has" {
  version = each("2", "0", "-1", "1.5", "99999999999999999999", "1e99999999999999999999")
  expect read_text(`{"shelves":[],"version":` + version + "\}") fails :unknown_version(version)
  expect read_text(
    edited(whole_text, `"version":1`, `"version":` + version)
  ) fails :unknown_version(version)
}

test "a version that's missing or of the wrong type is malformed" {
  member = each("", `"version":"1",`, `"version":null,`, `"version":1.0,`)
  expect read_text(edited(whole_text, `"version":1,`, member)) fails :malformed(_)
}

test "a refusal says which key, data or time is of the wrong type" {
  expect read_text(edited(whole_text, `"expires":9`, `"expires":"9"`)) fails :malformed(
    `"lots[0].expires": must be a whole number`
  )
}
