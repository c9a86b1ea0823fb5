// Adds up what happened in one or more simulations.
import ./simulation { Event, Load }

pub type Tally {
  prompt_searches: Size = 0,
  past_unrelated: Size = 0,  // prompt searches that saw an unrelated pending change
  delayed_searches: Size = 0,
  failed_searches: Size = 0,
  committed_waits: Size = 0,
  discarded_waits: Size = 0,
  done_changes: Size = 0,
  superseded_changes: Size = 0,
  unconfirmed_changes: Size = 0,
  watches: Size = 0,
  told_changes: Size = 0,
  doubts: Size = 0,
  leaders: Size = 0,
  load: Load = Load {},
}

pub fn Tally.new() -> Tally { Tally {} }

pub fn Tally.add(edit self, event: Event) {
  match event.what {
    :elected(_, _) => @leaders += 1
    :changed(_, _, some(_)) => @done_changes += 1
    :changed(_, _, none) => @unconfirmed_changes += 1
    :superseded(_, _, _) => @superseded_changes += 1
    :searched(_, none, _) => @failed_searches += 1
    :searched(open, some(_), []) => {
      @prompt_searches += 1
      if open.search.reports.any(heard => heard is some(report) and report.unrelated_count > 0) {
        @past_unrelated += 1
      }
    }
    :searched(_, some(_), waits) => {
      @delayed_searches += 1
      @committed_waits += waits.count(wait => wait.fate is :committed)
      @discarded_waits += waits.count(wait => wait.fate is :discarded)
    }
    :started(_, :watch(_, _)) => @watches += 1
    :altered(_, _) => @told_changes += 1
    :reviewed(_, :in_doubt) => @doubts += 1
    :took(_) | :skipped(_) | :started(_, _) | :reviewed(_, :sure_again | :ended(_)) => {}
  }
}

pub fn Tally.add_load(edit self, load: Load) {
  @load.follower_reports += load.follower_reports
  @load.leader_reports += load.leader_reports
}

pub fn Tally.summary(self) -> Text {
  """
    Searches: {@prompt_searches} didn't wait ({@past_unrelated} despite unrelated changes), {@delayed_searches} waited, {@failed_searches} had no answer
    Waited for: {@committed_waits} committed, {@discarded_waits} discarded
    Reports: {@load.follower_reports} from followers, {@load.leader_reports} from leaders
    Changes: {@done_changes} done, {@superseded_changes} superseded, {@unconfirmed_changes} unconfirmed
    Watches: {@watches} opened, {@told_changes} changes told, {@doubts} times in doubt
    Leaders elected: {@leaders}

    """
}
