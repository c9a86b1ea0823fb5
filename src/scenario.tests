const every_step = """
  nodes 3
  list 12-elm 450000 Old Town
  withdraw 12-elm &
  search
  search 300000..500000 in Old Town &
  search ..500000
  search 300000..
  search in Riverside
  watch
  watch ..500000 in Old Town &
  watch every 1ms
  watch every 10000ms ..600 in Riverside &
  unwatch 9
  unwatch 8 &
  wait
  wait 50ms
  delay commits 200ms
  delay notices 0ms
  jitter 30ms
  lose 20%
  duplicate 100%
  slow n3 100ms
  isolate leader n2
  heal
  crash follower
  restart
  elect n1

  """

test "every kind of step reads back as it was written" {
  expect parse(every_step).script() == every_step
}

test "comments, blank lines and spacing are ignored" {
  expect parse("# A note\r\n\r\n  list\telm 5  Old   Town & # another\r\nwait 2s") == Scenario {
    node_count: 5,
    steps: [
      :request(:list("elm", Listing { price: 5, neighborhood: "Old Town" }), true),
      :wait(2s),
    ],
  }
}

test "a name may have `&` or `#` inside it" {
  listing = Listing { price: 5, neighborhood: "B&O & Ward#3" }
  expect parse("list apt#4 5 B&O & Ward#3").steps == [:request(:list("apt#4", listing), false)]
}

test "only the last `&` sends a request to the background, even if it touches the verb" {
  expect parse("search&").steps == [:request(:search(Query {}), true)]
  expect parse(each("withdraw & &", "withdraw &&")).steps == [:request(:withdraw("&"), true)]
}

fn problem_in(script: [u8]) -> Problem? {
  _ = parse(script) catch bad { return bad.problem }
  none
}

test problem_in {
  "sell elm"                               => :unknown_step
  "&"                                      => :unknown_step
  "heal&"                                  => :unknown_step
  "search&&"                               => :unknown_step
  "list&"                                  => :bad_words
  "wait 2s&"                               => :bad_span
  "isolate n1 &"                           => :bad_target
  "delay soon 2s"                          => :bad_words
  "list elm 5"                             => :bad_words
  "list elm 5 &"                           => :bad_words
  "search in"                              => :bad_words
  "watch in"                               => :bad_words
  "watch 5..4"                             => :bad_range
  "watch every"                            => :bad_interval
  "watch every &"                          => :bad_interval
  "watch every 0ms"                        => :bad_interval
  "watch every -2s"                        => :bad_interval
  "watch every in Riverside"               => :bad_interval
  "watch every 9223372036854775807s"       => :bad_interval
  "watch every 2s in"                      => :bad_words
  "watch every 2s every 3s"                => :late_interval
  "watch every 2s in Old Town every 3s"    => :bad_neighborhood
  "watch ..5 in Riverside every 0s&"       => :bad_neighborhood
  "watch in every 2s"                      => :bad_neighborhood
  "watch ..5 every 2s"                     => :late_interval
  "search in Riverside every&"             => :bad_neighborhood
  "search every 2s"                        => :bad_words
  "watch\nunwatch"                         => :bad_words
  "watch\nunwatch 1 1"                     => :bad_words
  "watch\nunwatch one"                     => :bad_watch
  "watch\nunwatch 9223372036854775807"     => :bad_watch
  "search\nunwatch 1"                      => :bad_watch
  "unwatch 1\nwatch"                       => :bad_watch
  "watch\nunwatch 1\nwatch\nunwatch 3"     => :bad_watch
  "heal &"                                 => :bad_words
  "list elm -5 Riverside"                  => :bad_price
  "list elm 9223372036854775808 Riverside" => :bad_price
  "search 500..300"                        => :bad_range
  "search Riverside"                       => :bad_range
  "wait 5"                                 => :bad_span
  "wait 9223372036854775807s"              => :bad_span
  "lose 101%"                              => :bad_percent
  "crash n0"                               => :bad_target
  "nodes 3\ncrash n4"                      => :bad_target
  "nodes 2"                                => :bad_node_count
  "heal\nnodes 3"                          => :late_node_count
  "withdraw \u{1b}[2J"                     => :bad_text
  "withdraw apt #&"                        => :bad_number_sign
  "nodes 3 #three"                         => :bad_number_sign
  [0xff]                                   => :bad_text
}

test "the message for an unknown step names every step" {
  [.., last] = Verb.all else panic("there are steps")
  others = Verb.all[..Verb.all.size - 1].map(verb => verb.name).join(", ")
  expect Problem.unknown_step.message.ends_with("The steps are {others} and {last.name}")
}

// What someone might type in a name, or after one.
table Word     | text: Str {
  plain        | "Old"
  capitalized  | "Every"
  longer       | "everyone"
  dotted       | "St."
  numbered     | "apt#4"
  trailing     | "Ward#"
  number_sign  | "#"
  number       | "#4"
  doubled_sign | "##"
  interval     | "every"
  time         | "2s"
  range        | "1..2"
  from_price   | "300.."
  up_to_price  | "..600"
}

fn name_in(step: Step) -> Text? {
  match step {
    :request(:list(_, listing), _) => listing.neighborhood
    :request(:withdraw(home), _) => home
    :request(:search(query) | :watch(query, _), _) => query.neighborhood
    else => none
  }
}

test "a name is all that was typed before a lone `#`, or else its step is refused" {
  start = each("withdraw", "list a 1", "search in", "watch ..5 in", "watch every 2s in")
  ending = each("", " &")
  for words in phrases() {
    line = "{start} {words.map(word => word.text).join(" ")}{ending}"
    typed = words[..words.find(:number_sign) else words.size]
    is_name = if start == "withdraw" {
      typed.size == 1
    } else {
      typed.size >= 1
        and typed.all(word => word is not (:interval | :range | :from_price | :up_to_price))
    }

    if is_name and typed.all(word => word is not (:number | :doubled_sign)) {
      expect parse(line).steps.map(step => name_in(step))
        == [typed.map(word => word.text).join(" ")]
    } else {
      expect problem_in(line) is not none
    }
  }
}

// Every phrase of one to three words.
fn phrases() -> List<List<Word>> {
  var all = List<List<Word>>()
  for first in Word.all {
    all.push([first])
    for second in Word.all {
      all.push([first, second])
      for third in Word.all { all.push([first, second, third]) }
    }
  }

  all
}

test "a line whose first word begins with `#` is a comment" {
  expect parse("{each("", " ", "\u{a0}")}{each("#", "#4", "##", "#list")} a #1 R").steps == []
}

// Unicode's space separators, and the ASCII characters that part words within a line.
const gaps = " \t\r\u{c}\u{a0}\u{1680}\u{2000}\u{2001}\u{2002}\u{2003}\u{2004}\u{2005}\u{2006}"
  + "\u{2007}\u{2008}\u{2009}\u{200a}\u{202f}\u{205f}\u{3000}"

// All of Unicode's spaces are in its first plane.
test "each character parts words, is refused or is kept exactly, and a comment may have any" {
  for code in 0..0x10000 {
    c = Char.of(u32(code)) else continue
    if c == '\n' { continue }
    line = "list elm 5 Old{c}Town"
    if gaps.contains("{c}") {
      expect parse(line) == parse("list elm 5 Old Town")
    } else if c.is_unsafe_to_print() or code is 0xad | 0x200b | 0x2060 | 0xfeff {
      expect problem_in(line) is not none
    } else {
      expect parse(line).steps[0].line() == line
    }

    expect parse("#{c}\nheal # a{c}").steps == [:heal]
  }
}

test "no step may have an invisible character anywhere, but a byte-order mark may come first" {
  invisible = each("\u{ad}", "\u{200b}", "\u{2060}", "\u{feff}")
  for at in 0..=every_step.size {
    script = every_step[..at] + invisible + every_step[at..]
    if script.starts_with("\u{feff}") {
      expect parse(script) == parse(every_step) and problem_in("\u{feff}{script}") is not none
    } else {
      expect problem_in(script) is not none
    }
  }
}

test "the two ways to encode an accent make different names" {
  expect parse("withdraw caf\u{e9}") != parse("withdraw cafe\u{301}")
}

test "a mistake is reported with its line" {
  expect parse("heal\n\nsell elm") fails BadLine { number: 3, .. }
}
