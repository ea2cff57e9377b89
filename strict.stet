// Reads JSON strictly, apart from what's kept unread.

import json { Json }

// Like `json.decode_strict`, but more lenient: what's kept unread, in a RawJson or an Unknown, may
// be any JSON at all.
//
// This relies on `json.decode_strict` reporting T's own errors before those of the whole text. That
// order isn't documented. If a later Stet changed it, a fault in what's read could be excused, so
// strict.tests pins it. Keep those tests, and don't loosen them if an upgrade makes them fail.
internal fn decode_excusing_unread<T: Json + Owned>(text: [u8]) -> T fails json.Error {
  json.decode_strict<T>(text) catch error {
    // Once all of T has been read by its rules, the whole text is checked for repeated names, depth
    // and size. Only those errors have no offset.
    is_of_whole_text =
      error.offset is none and error.cause is :duplicate_name | :too_deep | :too_large
    if not is_of_whole_text { fail error }
    value = json.decode<T>(text)

    // A Tree would drop a repeated member without a word, so each has to be there still.
    kept = json.encode_deep(value) catch _ { fail error }
    if kept.bytes != text and repeats_in(kept) < repeats_in(text) { fail error }
    value
  }
}

// Counts the members that repeat an earlier name in their object, at any depth. The text is JSON.
fn repeats_in(text: [u8]) -> Int fails json.Error {
  var open_objects = List<Set<Text>>(), repeats = 0
  var string_start = 0, is_in_string = false, is_escaped = false
  for at, byte in text {
    if is_in_string {
      is_in_string = is_escaped or byte != '"'
      is_escaped = not is_escaped and byte == '\\'
    } else if byte == '"' {
      is_in_string = true
      string_start = at
    } else if byte == '{' {
      open_objects.push(Set())
    } else if byte == '}' {
      _ = open_objects.pop()
    } else if byte == ':' and edit open_objects.last() is some(names) {
      if not names.add(json.decode<Text>(text[string_start..at])) { repeats += 1 }
    }
  }

  repeats
}
