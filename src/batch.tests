import ./news { Effect }

// The lines are like `gains elm`, and each is saved at its time, which in ms is also its position.
// Returns when a batch of this interval tells which positions, if its first answer came at 7ms.
fn told(interval: Interval, lines: [(Int, Str)]) -> List<(Int, List<Int>)> {
  var batch = Batch(interval, 7ms), tellings = List<(Int, List<Int>)>()
  for ms in 7..10_000 {
    for (position, words) in lines.filter(((at, _)) => at == ms) {
      (verb, some(home)) = words.cut(' ') else panic("a line has two words")
      effect = Effect.from_name(verb) else panic("a line begins with its effect")
      batch.save([Alteration { effect, position, home, before: none, after: none }])
    }

    due = batch.take_due(Duration.from_ms(ms))
    if not due.is_empty() { tellings.push((ms, due.map(line => Int(line.position)))) }
  }

  tellings
}

test "lines come together at the next multiple of the interval, however long it was quiet" {
  expect told(2s, [(10, "gains elm"), (900, "updates elm"), (6500, "gains oak")])
    == [(2007, [10, 900]), (8007, [6500])]
}

test "a batch has the lines of its own millisecond, and none of the next" {
  expect told(2s, [(2007, "gains elm"), (2008, "gains oak")]) == [(2007, [2007]), (4007, [2008])]
  expect told(1ms, [(8, "gains elm"), (9, "gains oak")]) == [(8, [8]), (9, [9])]
}
