import ./scenario

test "an invented scenario reads back from its script" (seed: Int, node_count: NodeCount) {
  original = invent(seed, node_count, 30)
  expect scenario.parse(original.script()) == original
}

test "spacing and comments never change what a scenario means" (seed: Int) {
  original = invent(seed, 5, 30)
  gap = each(" ", "\t", "  ", "\u{a0}")
  before_ampersand = each("", " ", "\t", "\u{202f}")
  ending = each("", " ", "\r", " # a note &", "\u{3000}#\u{a0}a note")
  lines = original.script().lines().map(line => {
    line.replace(" &", "&").replace(" ", gap).replace("&", "{before_ampersand}&") + ending
  })

  expect scenario.parse(lines.join("\n")) == original
}

test "invented scenarios have plain watches and batched ones" {
  script = invent(1, 5, 1000).script()
  expect 0 < script.count("\nwatch every ") < script.count("\nwatch ")
}
