// Checks that the README's recipes are the code that's tested.

const readme: [u8] = embed "../README.md"
const recall: [u8] = embed "../demo/recall.stet"

// A module from the first function's comment on.
fn recipe_in(source: [u8]) -> [u8] {
  first = source.find_bytes("\npub fn ") else panic("it has a function")
  source[source[..first].find_last('\n') else 0..]
}

test "the README has the recipe for a recall" { expect readme.contains(recipe_in(recall)) }
