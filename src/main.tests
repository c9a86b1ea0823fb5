// These tests run the real main on a simulated machine.
import server/scenarios { CommandResult, run_command }
import ./system/playing { script_of }

const samples = embed "../scenarios/"
const stories = embed "../test/expected/"
const readme = embed "../README.md"

fn with_tool(scene: fn()) {
  scenarios.run(main, autostart: false, files: [("in", "heal\n")], scene)
}

fn run_steps(steps: Str, command: Str = "run") -> CommandResult {
  run_command(command, input: script_of(steps))
}

test "each sample scenario tells its story" with scenarios {
  at = each(0..samples.size)
  expect samples[at].0 == stories[at].0
  with_tool(() => {
    expect run_command("run", input: samples[at].1.utf8_lossy())
      == CommandResult { stdout: stories[at].1.utf8_lossy() }
  })
}

fn part_of_readme(start: Str, end: Str) -> Text {
  (readme.utf8_lossy().cut_text(start).1 else panic("README.md has no such part")).cut_text(end).0
}

test "the example in README.md runs as it's shown" with scenarios {
  with_tool(() => {
    expect run_command("run", input: part_of_readme("run <<END\n", "END\n"))
      == CommandResult { stdout: part_of_readme("```text\n", "```") }
  })
}

test "requests that can't finish are explained" with scenarios {
  steps = "nodes 3; crash n2; crash n3; search &; withdraw elm; crash n2"
  story = """
         7ms  n1 leads term 1
        16ms  crash n2
        16ms  crash n3
        16ms  #1 search
        16ms  #2 withdraw elm
      1016ms  #2 is unconfirmed after 1000ms, and may yet happen
      1016ms  #1 has no answer after 1000ms
                 Too few followers replied in time, so it asked every node.
                 Only 1 of 3 nodes replied, which isn't a majority.
                   n1 had applied position 1; pending changes: 0 relevant, 1 unrelated
      1016ms  crash n2: skipped, as no such node is running

    Searches: 0 didn't wait (0 despite unrelated changes), 0 waited, 1 had no answer
    Waited for: 0 committed, 0 discarded
    Reports: 0 from followers, 40 from leaders
    Changes: 0 done, 0 superseded, 1 unconfirmed
    Watches: 0 opened, 0 changes told, 0 times in doubt
    Leaders elected: 1
    The audit found no broken rule.

    """
  with_tool(() => {
    expect run_steps(steps, "run --patience 1s") == CommandResult { stdout: story }
  })
}

test "a superseded change is told, and counted" with scenarios {
  steps = "nodes 3; slow n1 30ms; list elm 500 Riverside &; heal; list elm 400 Riverside"
  with_tool(() => {
    story = run_steps(steps).stdout
    expect story.contains("ms  #1 is superseded after 38ms, by #2\n")
    expect story.contains("\nChanges: 1 done, 1 superseded, 0 unconfirmed\n")
  })
}

test "a withdrawal that finds no home is counted as done" with scenarios {
  steps = "list elm 5 R; withdraw Elm; search; withdraw elm; withdraw elm; search"
  with_tool(() => {
    run = run_steps(steps)
    expect run.stdout.contains(
      "  #2 is done after 17ms, at position 3, but Elm wasn't on the market\n"
    )
    expect run.exit_code == 0
    expect run.stdout.contains("\nChanges: 4 done, 0 superseded, 0 unconfirmed\n")
  })
}

test "a search that gives up on a committed change says why" with scenarios {
  steps = "list elm 5 Riverside; wait 20ms; delay notices 9s; withdraw elm; search"
  with_tool(() => {
    story = run_steps(steps, "run --patience 1s").stdout
    expect story.contains("#3 has no answer after 1000ms")
    expect story.contains("elm: $5 in Riverside -> off the market (position 3, term 1): committed")
    expect story.contains("so it gave up rather than be stale")
  })
}

test "an explanation has every change that was awaited, and its homes by price and then name"
    with scenarios {
  steps = "nodes 3; list oak 500 Hilltop; list elm 500 Riverside; list pine 300 Hilltop; "
    + "wait 20ms; delay commits 200ms; list ash 700 Hilltop &; wait 10ms; "
    + "list pine 400 Hilltop &; wait 10ms; withdraw ash &; wait 10ms; search; "
    + "delay commits 9s; withdraw elm &; wait 20ms; search in Riverside"
  explanation = """
       314ms  #7 is answered after 207ms
                 A majority had replied after 10ms:
                   n2 had applied position 4; pending changes: 3 relevant, 0 unrelated
                   n3 had applied position 4; pending changes: 3 relevant, 0 unrelated
                 It waited 197ms for 3 changes:
                   ash: off the market -> $700 in Hilltop (position 5, term 1): committed
                   pine: $300 in Hilltop -> $400 in Hilltop (position 6, term 1): committed
                   ash: $700 in Hilltop -> off the market (position 7, term 1): committed
                 At position 7, n2 shows 3 homes:
                   pine: $400 in Hilltop
                   elm: $500 in Riverside
                   oak: $500 in Hilltop
    """
  with_tool(() => {
    story = run_steps(steps, "run --patience 1s").stdout
    expect story.contains(explanation)
    expect story.contains("off the market (position 8, term 1): still undecided")
    expect story.contains("Waited for: 3 committed, 0 discarded")
  })
}

test "bad input is refused before anything runs" with scenarios {
  with_tool(() => {
    expect run_command("run in").exit_code == 0
    expect run_command("run x")
      == CommandResult { exit_code: 2, stderr: "listings: \"x\": no such file or folder\n" }
    expect run_steps("heal; wait 5") == CommandResult {
      exit_code: 2,
      stderr: "listings: line 2: expected a time such as 200ms or 2s\n",
    }

    expect run_command("run in --patience 0s").exit_code == 2
  })
}

test "pasted spaces and a byte-order mark don't change the story" with scenarios {
  plain = "list b 5 R; list c 6 Old Town; list d 7 Old Town; withdraw b; search in Old Town; search"
  pasted = "\u{feff}list b\u{a0} 5 R; list c 6 Old\u{a0}Town; list d 7 Old\u{3000}\u{202f}Town; "
    + "withdraw b; search in Old Town; search"
  homes = "shows 2 homes:\n               c: $6 in Old Town\n               d: $7 in Old Town\n"
  command = "run --seed {each(1..=100)}"
  with_tool(() => {
    run = run_steps(plain, command)
    expect run.exit_code == 0 and run.stdout.count(homes) == 2
    expect run_steps(pasted, command) == run
  })
}

// Runs the line after a good one, and returns why it was refused.
fn refusal_of(line: Str) -> Text {
  run = run_steps("list apt 5 R; {line}")
  expect run.exit_code == 2 and run.stdout == "" and run.stderr.starts_with("listings: line 2: ")
  run.stderr
}

test "a step with an invisible character is refused" with scenarios {
  line = each(
    "withdraw apt\u{200b}",
    "list a 1 River\u{ad}side",
    "search in R\u{2060}",
    "\u{feff}search",
  )
  with_tool(() => { expect refusal_of(line).contains("invisible") })
}

test "a word that begins with `#` is refused, unless it begins a comment" with scenarios {
  line = each("withdraw apt #4", "list a 1 Ward #3", "search in Ward #B", "wait 1s #pause")
  with_tool(() => {
    refusal = refusal_of(line)
    expect refusal.contains("`apt#4`") and refusal.contains("`# a comment`")
  })
}

test "an `every` or a range in a neighborhood is refused, and told where it belongs"
    with scenarios {
  line = each(
    "watch in Riverside every 5m",
    "watch in Riverside every minute",
    "watch in Riverside every 10s ..600",
    "watch every 2s in Riverside 300..",
    "search in Riverside every 10s",
    "search in Riverside ..600",
    "list a 1 Riverside every day",
    "list a 1 Riverside 1..2",
  )
  with_tool(() => {
    refusal = refusal_of(line)
    expect refusal.contains("straight after `watch`") and refusal.contains("before `in`")
  })
}

test "names may have `#`, `.` and `Every`, and comments may have anything" with scenarios {
  steps = "#note; list apt#4 5 Ward#3 # a #note\u{200b} on every 1..2; list b 6 St. Every Park #; "
    + "search in Ward#3; search in St. Every Park"
  command = "run --seed {each(1..=100)}"
  with_tool(() => {
    run = run_steps(steps, command)
    (first, second) = run.stdout.cut_text("#4 search")
    expect run.exit_code == 0
    expect first.contains("shows 1 home:\n               apt#4: $5 in Ward#3\n")
    expect second?.contains("shows 1 home:\n               b: $6 in St. Every Park\n") == true
  })
}

test "a name may look like a keyword or a range, and an `&` may touch it" with scenarios {
  steps = "list every 5 in; list 1..2 6 B&O&; wait; search in in; search 6..6 in B&O &; wait; "
    + "withdraw every"
  command = "run --seed {each(1..=100)}"
  with_tool(() => {
    run = run_steps(steps, command)
    (first, some(second)) = run.stdout.cut_text("#4 search") else panic("it has two searches")
    expect run.exit_code == 0
    expect first.contains("shows 1 home:\n               every: $5 in in\n")
    expect second.contains("shows 1 home:\n               1..2: $6 in B&O\n")
    expect second.cut_text("#5 is done").1?.contains("ms, at position 4\n") == true
  })
}

test "a stray `&` or a second `every` is refused, and says what was expected" with scenarios {
  (step, message) = each(
    ("wait &", "expected a time such as 200ms or 2s"),
    ("withdraw &", "this step has missing or extra words"),
    ("unwatch &", "this step has missing or extra words"),
    ("watch every 2s ..5 every", "`every TIME` has to come straight after `watch`"),
  )
  with_tool(() => {
    expect run_steps("heal; {step}")
      == CommandResult { exit_code: 2, stderr: "listings: line 2: {message}\n" }
  })
}

test "a watch's first answer is a search's, in the story and in the totals" with scenarios {
  steps = "list elm 5 Old; delay notices 300ms; list oak 7 Old; search ..7 in Old &; wait; heal"
  with_tool(() => {
    searched = run_steps(steps).stdout
    watched = run_steps(steps.replace("search", "watch")).stdout
    explanation = searched.cut_text("ms  heal").0.replace("#3 search", "#3 watch")
    expect explanation.contains("It waited") and watched.starts_with(explanation)
    expect watched.contains("\nSearches: 0 didn't wait (0 despite unrelated changes), 1 waited")
  })
}

test "the totals count watches, their changes and their doubts, but not endings" with scenarios {
  (steps, totals) = each(
    (
      "list elm 500 Riverside; watch ..600 in Riverside; list oak 380 Riverside; "
        + "list oak 350 Riverside; list oak 350 Riverside; list pine 900 Hilltop; "
        + "list elm 700 Riverside; withdraw oak",
      "1 opened, 4 changes told, 0 times in doubt",
    ),
    (
      "list elm 500 Riverside; watch every 10s ..600 in Riverside; list oak 380 Riverside; "
        + "wait 3s; list oak 350 Riverside; list pine 900 Hilltop; wait 8s; "
        + "list ash 400 Riverside; wait 20s",
      "1 opened, 3 changes told, 0 times in doubt",
    ),
    (
      "watch every 2s in Old Town; watch in Old Town; list elm 5 Old Town; list elm 6 Old Town; "
        + "wait 3s",
      "2 opened, 4 changes told, 0 times in doubt",
    ),
    ("watch; watch; lose 100%; watch", "3 opened, 0 changes told, 2 times in doubt"),
  )
  with_tool(() => {
    run = run_steps(steps)
    expect run.exit_code == 0 and run.stdout.contains(" unconfirmed\nWatches: {totals}\n")
  })
}

test "a bad `watch` or `unwatch` is refused, with its line" with scenarios {
  (steps, line) = each(
    ("search; unwatch 1", 2),
    ("unwatch 1; watch", 1),
    ("watch; unwatch", 2),
    ("watch 5..4", 1),
    ("watch every", 1),
    ("watch every 0s", 1),
    ("heal; watch every soon", 2),
    ("watch ..600 every 2s", 1),
    ("heal; ; watch in Riverside every 10s", 3),
    ("search every 2s", 1),
  )
  with_tool(() => {
    refusal = run_steps(steps)
    expect refusal.exit_code == 2 and refusal.stdout == ""
    expect refusal.stderr.starts_with("listings: line {line}: ")
  })
}

test "a stress run can be replayed by invent and run" with scenarios {
  with_tool(() => {
    totals = run_command("stress --runs 1 --nodes 3 --steps 40")
    script = run_command("invent --seed 1 --nodes 3 --steps 40").stdout
    expect totals.exit_code == 0 and totals.stdout.lines().size == 7
    expect run_command("run --seed 1", input: script).stdout.lines().last_items(7)[..6]
      == totals.stdout.lines()[..6]
    expect run_command("stress --nodes 2").exit_code == 2
  })
}

fn numbers_in(totals: [Str]) -> List<Int> {
  totals.join(" ").replace("(", "").words().filter_map(word => word.to_int())
}

test "a stress run's totals are the sums of its runs" with scenarios {
  with_tool(() => {
    var sums = List.filled(15, 0)
    for seed in 1..=3 {
      script = run_command("invent --seed {seed} --nodes 3 --steps 40").stdout
      story = run_command("run --seed {seed}", input: script).stdout
      for at, number in numbers_in(story.lines().last_items(7)) { sums[at] += number }
    }

    totals = run_command("stress --runs 3 --nodes 3 --steps 40").stdout
    expect numbers_in(totals.lines()[..6]) == sums
  })
}
