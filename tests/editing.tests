// How the tests put a fault in a text.

// It insists on a single match, so that a test changes just the place that it means to.
pub fn edited(text: Str, before: Str, after: Str) -> Text {
  expect text.count(before) == 1
  text.replace(before, after)
}
