// Tells what happened in a simulation, and explains each search's wait and result.
import ./client { OpenSearch, Quorum }
import ./cluster { NodeId }
import ./journal { Receipt }
import ./listing { Listing }
import ./news { Alteration }
import ./report { Report }
import ./scenario { node_name }
import ./search { Answer }
import ./simulation { Event, Fate, Wait }
import ./watch { Notice }

const time_width = 8

// The first line begins with the time, and the rest are indented below it.
pub fn tell(event: Event) -> Text {
  time = in_ms(event.at).pad_start(time_width)
  "{time}  " + lines_of(event).join("\n" + " ".repeat(time_width + 5)) + "\n"
}

fn lines_of(event: Event) -> List<Text> {
  match event.what {
    :took(step) => [step.line()]
    :skipped(:unwatch(id, _)) => ["unwatch {id}: skipped, as that watch is already over or ending"]
    :skipped(step) => ["{step.line()}: skipped, as no such node is running"]
    :elected(id, term) => ["{node_name(id)} leads term {term}"]
    :started(id, errand) => ["#{id} {errand.line()}"]
    :changed(id, took, some(receipt)) => [
      "#{id} is done after {in_ms(took)}, {receipt_words(receipt)}",
    ]
    :changed(id, took, none) => ["#{id} is unconfirmed after {in_ms(took)}, and may yet happen"]
    :superseded(id, took, by) => ["#{id} is superseded after {in_ms(took)}, by #{by}"]
    :searched(open, answer, waits) => explain(open, answer, waits, event.at)
    :altered(id, change) => ["#{id} {alteration_words(change)}"]
    :reviewed(id, notice) => ["#{id} {notice_words(notice)}"]
  }
}

fn receipt_words(receipt: Receipt) -> Text {
  place = "at position {receipt.position}"
  if receipt.missing_home is some(home) {
    "{place}, but {home} wasn't on the market"
  } else {
    place
  }
}

fn alteration_words(change: Alteration) -> Text {
  "{change.effect.name} {change.home} at position {change.position}: "
    + "{describe(change.before)} -> {describe(change.after)}"
}

fn notice_words(notice: Notice) -> Text {
  match notice {
    :in_doubt => "is in doubt"
    :sure_again => "is sure again"
    :ended(none) => "ends in doubt"
    :ended(some(0)) => "ends with no homes"
    :ended(some(count)) => "ends with {count.with_noun("home", "homes")}"
  }
}

fn explain(open: OpenSearch, answer: Answer?, waits: [Wait], now: Duration) -> List<Text> {
  ending = if answer is none { "has no answer" } else { "is answered" }
  var lines: List<Text> = ["#{open.id} {ending} after {in_ms(now - open.started)}"]
  if open.has_asked_leader {
    lines.push("Too few followers replied in time, so it asked every node.")
  }

  lines.push(majority_line(open))
  for id, heard in open.search.reports {
    if heard is some(report) { lines.push("  " + report_line(id, report)) }
  }

  if open.quorum is some(quorum) { lines.append(wait_lines(open, quorum, waits, now)) }
  if answer is some(given) {
    lines.append(answer_lines(given))
  } else if open.quorum is not none {
    lines.push("No reply showed all of that as settled, so it gave up rather than be stale.")
  }

  lines
}

fn majority_line(open: OpenSearch) -> Text {
  if open.quorum is some(quorum) {
    return "A majority had replied after {in_ms(quorum.at - open.started)}:"
  }

  replied = open.search.reports.count(report => report is not none)
  "Only {replied} of {open.search.reports.size} nodes replied, which isn't a majority."
}

fn report_line(id: NodeId, report: Report) -> Text {
  applied = "{node_name(id)} had applied position {report.snapshot.stamp.position}"
  if report.pending.is_empty() and report.unrelated_count == 0 { return applied }
  "{applied}; pending changes: {report.pending.size} relevant, {report.unrelated_count} unrelated"
}

fn wait_lines(open: OpenSearch, quorum: Quorum, waits: [Wait], now: Duration) -> List<Text> {
  if not waits.is_empty() {
    heading = "It waited {in_ms(now - quorum.at)} for {waits.size.with_noun("change", "changes")}:"
    return [heading] + waits.map(wait => "  " + wait_line(wait))
  }

  if open.search.reports.any(heard => heard is some(report) and not report.pending.is_empty()) {
    ["It didn't wait, as one node's position had already settled each relevant change."]
  } else {
    ["It didn't wait, as no pending change could affect it."]
  }
}

fn wait_line(wait: Wait) -> Text {
  change = wait.change
  "{change.home}: {describe(change.before)} -> {describe(change.after)}"
    + " (position {change.stamp.position}, term {change.stamp.term}): {fate_words(wait.fate)}"
}

table fate_words(fate: Fate) -> Str {
  :committed => "committed"
  :discarded => "discarded by a later leader"
  :undecided => "still undecided"
}

fn answer_lines(answer: Answer) -> List<Text> {
  homes = answer.snapshot.homes.entry_list().sorted_by(home => (home.value.price, home.key[..]))
  source = "At position {answer.snapshot.stamp.position}, {node_name(answer.from)} shows"
  if homes.is_empty() { return ["{source} no homes."] }
  ["{source} {homes.size.with_noun("home", "homes")}:"]
    + homes.map(home => "  {home.key}: {describe(home.value)}")
}

fn describe(listing: Listing?) -> Text {
  listed = listing else return "off the market"
  "${listed.price.with_commas()} in {listed.neighborhood}"
}

fn in_ms(span: Duration) -> Text { "{span.ms()}ms" }
