// Checks that the README's recipes and its save are the ones that are tested. test/install.sh runs
// its first program.

import json
import ./kitchen { kitchen_text }

const readme: [u8] = embed "../README.md"
const recall: [u8] = embed "../demo/recall.stet"
const cheapest: [u8] = embed "../demo/cheapest.stet"

test "the README has each recipe, with the imports that a user needs" {
  source = each(recall, cheapest)
  code = source[(try source.find_bytes("\nimport "))..]
  expect readme.contains(code.replace("import lotbag", "import local/lotbag"))
}

test "the README's save is a real one, apart from its line breaks" {
  shown = (try readme.utf8_lossy().cut_text("```json\n").1).cut_text("```").0
  expect shown.lines().map(line => line.trim()).join("") == kitchen_text
}
