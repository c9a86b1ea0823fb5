import ./news { Effect }

// The lines are like `gains elm`, and each is saved at its time, which in ms is also its position.
// Returns when a batch of this interval tells which positions, if its first answer came at 7ms.
// Each line is stale after 900ms.
fn told(interval: Interval, lines: [(Int, Str)], sure_from: Int = 0) -> List<(Int, List<Int>)> {
  var batch = Batch(interval, 7ms), tellings = List<(Int, List<Int>)>()
  for ms in 7..10_000 {
    for (position, words) in lines.filter(((at, _)) => at == ms) {
      (verb, some(home)) = words.cut(' ') else panic("a line has two words")
      effect = Effect.from_name(verb) else panic("a line begins with its effect")
      line = Alteration { effect, position, home, before: none, after: none }
      batch.save_all([line], Duration.from_ms(ms + 900))
    }

    due = batch.take_due(ms >= sure_from, Duration.from_ms(ms))
    if not due.is_empty() { tellings.push((ms, due.map(line => Int(line.position)))) }
  }

  tellings
}

test "lines come together at the next multiple of the interval, however long it was quiet" {
  expect told(2s, [(10, "gains elm"), (900, "updates elm"), (6500, "gains oak")])
    == [(2007, [10, 900]), (8007, [6500])]
}

test "a batch has the lines of its own millisecond, and none of the next" {
  expect told(2s, [(2007, "gains elm"), (2008, "gains oak")]) == [(2007, [2007]), (4007, [2008])]
  expect told(1ms, [(8, "gains elm"), (9, "gains oak")]) == [(8, [8]), (9, [9])]
}

test "the loss of a home that's on show waits only until it's stale, and later lines wait on" {
  expect told(5s, [(10, "gains oak"), (20, "updates elm"), (30, "loses elm"), (31, "gains ash")])
    == [(930, [10, 20, 30]), (5007, [31])]
  expect told(5s, [(10, "gains elm"), (5010, "loses elm")]) == [(5007, [10]), (5910, [5010])]
  expect told(5s, [(10, "loses elm"), (20, "gains elm")]) == [(910, [10]), (5007, [20])]
}

test "a loss waits for a batch that comes in time, or if its home was never on show" {
  expect told(5s, [(4107, "loses elm")]) == [(5007, [4107])]
  expect told(5s, [(10, "gains elm"), (20, "loses elm")]) == [(5007, [10, 20])]
}

test "a home that's put on show early is lost in time too" {
  expect told(5s, [(10, "gains oak"), (20, "loses elm"), (30, "loses oak")])
    == [(920, [10, 20]), (930, [30])]
}

test "a loss waits while the watch is in doubt, but a batch doesn't" {
  lines: List<(Int, Str)> = [(10, "gains oak"), (20, "loses elm"), (30, "loses oak")]
  expect told(5s, lines, sure_from: 3000) == [(3000, [10, 20, 30])]
  expect told(5s, lines, sure_from: 9000) == [(5007, [10, 20, 30])]
}
