// Checks that the README's recipes are the code that's tested.

const readme: [u8] = embed "../README.md"
const recall: [u8] = embed "../demo/recall.stet"
const cheapest: [u8] = embed "../demo/cheapest.stet"

test "the README has each recipe, from its first type on" {
  source = each(recall, cheapest)
  expect readme.contains(source[(try source.find_bytes("\ntype "))..])
}
