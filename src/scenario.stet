// The script that drives a simulation, with one step on each line. README.md describes the steps.
import unicode
import ./batch { Interval }
import ./cluster { NodeId }
import ./journal { RequestId }
import ./listing { Home, Listing, Price, Query }
import ./network { Fault, Percent, Span }

// With fewer than three nodes, the followers aren't a majority.
pub type NodeCount = Int where 3 <= it <= 99

pub data Scenario { node_count: NodeCount = 5, steps: List<Step> = [] }

pub type Errand = list(Home, Listing) | withdraw(Home) | search(Query) | watch(Query, Interval?)

// A role is looked up when its step runs.
pub type Target = node(NodeId) | leader | follower

pub type Step =
  | request(errand: Errand, in_background: Bool)
  | unwatch(id: RequestId, in_background: Bool)
  | wait(Span)
  | wait_for_requests
  | inject(Fault)
  | slow(Target, Span)
  | isolate(List<Target>)
  | heal
  | crash(Target)
  | restart
  | elect(Target)

pub table Problem  | message: Str {
  bad_text         | "the line isn't printable UTF-8"
  invisible_text   | "this step has an invisible character (U+00AD, U+200B, U+2060 or U+FEFF). Type it again without that"
  bad_number_sign  | "a word can't begin with `#`. Write a name like `apt#4`, or a comment like `# a comment`"
  unknown_step     | "unknown step. The steps are list, withdraw, search, watch, unwatch, wait, delay, jitter, lose, duplicate, slow, isolate, heal, crash, restart and elect"
  bad_words        | "this step has missing or extra words"
  bad_price        | "expected a price in whole dollars, such as 450000"
  bad_range        | "expected a price range such as 300000..500000, with the lower price first"
  bad_span         | "expected a time such as 200ms or 2s"
  bad_interval     | "expected a time of more than 0 after `every`, such as 200ms or 2s"
  late_interval    | "`every TIME` has to come straight after `watch`"
  bad_neighborhood | "a neighborhood can't have the word `every`, or a word with `..`. `every TIME` goes straight after `watch`, and a price range before `in`"
  bad_percent      | "expected a percentage from 0% to 100%"
  bad_target       | "expected leader, follower, or a node of this cluster, such as n1"
  bad_watch        | "expected the request number of an earlier watch"
  bad_node_count   | "expected a number of nodes from 3 to 99"
  late_node_count  | "`nodes` has to come before the first step"
}

pub data BadLine { number: Int, problem: Problem }

// Requests are numbered from 1, in the order of their steps.
type Parser {
  scenario: Scenario = Scenario {},
  request_count: RequestId = 0,
  watches: Set<RequestId> = Set(),
}

const byte_order_mark = "\u{feff}"

pub fn parse(script: [u8]) -> Scenario {
  var parser = Parser {}
  for index, line in (script.strip_prefix(byte_order_mark) else script).split('\n').list() {
    parser.add_line(line) catch problem { fail BadLine { number: index + 1, problem } }
  }

  parser.scenario
}

fn Parser.add_line(edit self, line: [u8]) {
  text = line.utf8() else fail Problem.bad_text
  all_words = words_in(text)
  if all_words.first() is some(first) and first.starts_with("#") { return }
  words = all_words[..all_words.find("#") else all_words.size]
  for word in words { check_word(word) }
  match words {
    [] => {}
    ["nodes", ..] => {
      if not @scenario.steps.is_empty() { fail Problem.late_node_count }
      [_, count] = words else fail Problem.bad_words
      @scenario.node_count = NodeCount.of(whole_number(count) else fail Problem.bad_node_count)
        else fail Problem.bad_node_count
    }
    else => @add_step(parse_step(words, @scenario.node_count))
  }
}

// `unicode.words` would also part them at a line separator or a vertical tab, which are refused.
fn words_in(line: Str) -> List<Str> {
  unicode
    .split_where(line, c => c is '\t' | '\r' | '\u{c}' or unicode.category(c) is :space_separator)
    .filter(word => not word.is_empty())
}

fn check_word(word: Str) {
  if word.starts_with("#") { fail Problem.bad_number_sign }
  for c in word.chars {
    if c.is_unsafe_to_print() { fail Problem.bad_text }
    if c is '\u{ad}' | '\u{200b}' | '\u{2060}' | '\u{feff}' { fail Problem.invisible_text }
  }
}

fn Parser.add_step(edit self, take step: Step) {
  if step is :unwatch(id, _) and not @watches.has(id) { fail Problem.bad_watch }
  if step is :request(errand, _) {
    @request_count += 1
    if errand is :watch(_, _) { @watches.add(@request_count) }
  }

  @scenario.steps.push(step)
}

// The word that a step begins with. Only some steps may end in `&`.
table Verb  | may_run_in_background: Bool {
  list      | true
  withdraw  | true
  search    | true
  watch     | true
  unwatch   | true
  wait      | false
  delay     | false
  jitter    | false
  lose      | false
  duplicate | false
  slow      | false
  isolate   | false
  heal      | false
  crash     | false
  restart   | false
  elect     | false
}

fn parse_step(typed: [Str], node_count: NodeCount) -> Step {
  shortened = without_ampersand(typed)
  in_background = shortened is not none
  words = if shortened is some(rest) { rest[..] } else { typed }
  verb = Verb.from_name(words[0]) else fail Problem.unknown_step
  match (verb, words[1..]) {
    (:list, [home, price, _, ..]) => {
      listing = Listing { price: parse_price(price), neighborhood: parse_neighborhood(words[3..]) }
      :request(:list(home, listing), in_background)
    }
    (:withdraw, [home]) => :request(:withdraw(home), in_background)
    (:search, query) => :request(:search(parse_query(query)), in_background)
    (:watch, ["every"]) => fail Problem.bad_interval
    (:watch, ["every", span, ..]) =>
      :request(parse_watch(words[3..], parse_interval(span)), in_background)
    (:watch, query) => :request(parse_watch(query, none), in_background)
    (:unwatch, [number]) => :unwatch(parse_watch_number(number), in_background)
    (:wait, []) => :wait_for_requests
    (:wait, [span]) => :wait(parse_span(span))
    (:delay, ["commits", span]) => :inject(:delay_commits(parse_span(span)))
    (:delay, ["notices", span]) => :inject(:delay_notices(parse_span(span)))
    (:jitter, [span]) => :inject(:jitter(parse_span(span)))
    (:lose, [percent]) => :inject(:lose(parse_percent(percent)))
    (:duplicate, [percent]) => :inject(:duplicate(parse_percent(percent)))
    (:slow, [target, span]) => :slow(parse_target(target, node_count), parse_span(span))
    (:isolate, [_, ..]) => :isolate(words[1..].map(word => parse_target(word, node_count)))
    (:heal, []) => :heal
    (:crash, [target]) => :crash(parse_target(target, node_count))
    (:restart, []) => :restart
    (:elect, [target]) => :elect(parse_target(target, node_count))
    else => fail Problem.bad_words
  }
}

// Returns none unless the step ends in `&`, and may. The `&` may touch the last word.
fn without_ampersand(typed: [Str]) -> List<Str>? {
  last = try (try typed.last()).strip_suffix("&")
  var words = copy typed[..typed.size - 1]
  if not last.is_empty() { words.push(last) }
  verb = try Verb.from_name(try words.first())
  if verb.may_run_in_background { words } else { none }
}

fn parse_watch_number(word: Str) -> RequestId {
  RequestId.of(whole_number(word) else fail Problem.bad_watch) else fail Problem.bad_watch
}

fn parse_watch(words: [Str], interval: Interval?) -> Errand {
  if words[..words.find("in") else words.size].has("every") { fail Problem.late_interval }
  :watch(parse_query(words), interval)
}

fn parse_query(words: [Str]) -> Query {
  match words {
    [] => Query {}
    ["in", _, ..] => Query { neighborhood: parse_neighborhood(words[1..]) }
    ["in"] => fail Problem.bad_words
    [range] => parse_range(range)
    [range, "in", _, ..] => Query {
      ..parse_range(range),
      neighborhood: parse_neighborhood(words[2..]),
    }
    else => fail Problem.bad_words
  }
}

// A neighborhood runs to the end of its step, so it would swallow a misplaced interval or range.
fn parse_neighborhood(words: [Str]) -> Text {
  if words.any(word => word == "every" or word.contains("..")) { fail Problem.bad_neighborhood }
  words.join(" ")
}

fn parse_range(word: Str) -> Query {
  (low, some(high)) = word.cut_text("..") else fail Problem.bad_range
  lowest: Price? = if low.is_empty() { none } else { parse_price(low) }
  highest: Price? = if high.is_empty() { none } else { parse_price(high) }
  if lowest is some(from) and highest is some(to) and from > to { fail Problem.bad_range }
  Query { lowest, highest }
}

fn parse_price(word: Str) -> Price { whole_number(word) else fail Problem.bad_price }

fn parse_span(word: Str) -> Span { span_of(word) else fail Problem.bad_span }

fn parse_interval(word: Str) -> Interval {
  Interval.of(span_of(word) else fail Problem.bad_interval) else fail Problem.bad_interval
}

fn span_of(word: Str) -> Span? {
  (digits, micros_each) = if word.strip_suffix("ms") is some(ms) {
    (ms, 1000)
  } else {
    (try word.strip_suffix("s"), 1_000_000)
  }

  count = try whole_number(digits)
  micros = try count.checked_mul(micros_each)
  try Duration.checked_from_micros(micros)
}

fn parse_percent(word: Str) -> Percent {
  digits = word.strip_suffix("%") else fail Problem.bad_percent
  Percent.of(whole_number(digits) else fail Problem.bad_percent) else fail Problem.bad_percent
}

fn parse_target(word: Str, node_count: NodeCount) -> Target {
  if word == "leader" { return :leader }
  if word == "follower" { return :follower }
  digits = word.strip_prefix("n") else fail Problem.bad_target
  number = whole_number(digits) else fail Problem.bad_target
  if 1 <= number <= node_count { :node(number - 1) } else { fail Problem.bad_target }
}

fn whole_number(digits: Str) -> Int? { Int.of(try digits.to_u64()) }

pub fn node_name(id: NodeId) -> Text { "n{id + 1}" }

pub fn Scenario.script(self) -> Text {
  "nodes {@node_count}\n" + @steps.map(step => "{step.line()}\n").join("")
}

pub fn Step.line(self) -> Text {
  match self {
    :request(errand, in_background) => errand.line() + if in_background { " &" } else { "" }
    :unwatch(id, in_background) => "unwatch {id}" + if in_background { " &" } else { "" }
    :wait(span) => "wait {span.ms()}ms"
    :wait_for_requests => "wait"
    :inject(:delay_commits(span)) => "delay commits {span.ms()}ms"
    :inject(:delay_notices(span)) => "delay notices {span.ms()}ms"
    :inject(:jitter(span)) => "jitter {span.ms()}ms"
    :inject(:lose(percent)) => "lose {percent}%"
    :inject(:duplicate(percent)) => "duplicate {percent}%"
    :slow(target, span) => "slow {target.word()} {span.ms()}ms"
    :isolate(targets) => "isolate {targets.map(target => target.word()).join(" ")}"
    :heal => "heal"
    :crash(target) => "crash {target.word()}"
    :restart => "restart"
    :elect(target) => "elect {target.word()}"
  }
}

pub fn Errand.line(self) -> Text {
  match self {
    :list(home, listing) => "list {home} {listing.price} {listing.neighborhood}"
    :withdraw(home) => "withdraw {home}"
    :search(query) => query_line("search", query)
    :watch(query, none) => query_line("watch", query)
    :watch(query, some(interval)) => query_line("watch every {interval.ms()}ms", query)
  }
}

fn query_line(verb: Str, query: Query) -> Text {
  var line = Text(verb)
  if query.lowest is not none or query.highest is not none {
    line.add(" {price_word(query.lowest)}..{price_word(query.highest)}")
  }

  if query.neighborhood is some(neighborhood) { line.add(" in {neighborhood}") }
  line
}

fn price_word(price: Price?) -> Text {
  if price is some(dollars) { "{dollars}" } else { "" }
}

fn Target.word(self) -> Text {
  match self {
    :node(id) => node_name(id)
    :leader => "leader"
    :follower => "follower"
  }
}
