// listings run [FILE] | invent | stress
//
// The command that drives the simulator. Only this module reads and writes.
import cli
import io
import system
import ./audit { Violation }
import ./chaos
import ./scenario { NodeCount, Scenario }
import ./simulation { Event, Simulation }
import ./story
import ./tally { Tally }

// Simulates searches for homes that are answered by followers, and not by the leader.
data Options { command: Command }

type Command =
  | run(Run)        // play a scenario, and explain each search
  | invent(Invent)  // print a random scenario
  | stress(Stress)  // play many random scenarios, and print the totals

const usual_patience = 5s

data Run {
  file: cli.FileOrDash?,                // the scenario, or else standard input
  seed: Int = 1,                        // decides each packet's delay and each node's timers
  patience: Patience = usual_patience,  // how long the client tries each request
}

data Invent {
  seed: Int = 1,         // decides the steps
  nodes: NodeCount = 5,  // the cluster's size
  steps: Size = 100,     // how many random steps to take
}

data Stress {
  runs: Size = 1000,     // how many scenarios to play, with the seeds from 1 up
  nodes: NodeCount = 5,  // the cluster's size
  steps: Size = 100,     // how many random steps each has
}

type Patience = Duration where it > 0s, "has to be more than 0s"

Options is cli.Cli { command as "COMMAND" }
Run is cli.Cli { file as "FILE" }
Invent is cli.Cli
Stress is cli.Cli

type Failure = broken_rule(Text) | bad_input(Text)

// The audit's violations reach this module as failures of these three.
spec fn no_rule_was_broken() -> Bool {
  Simulation.new never failed and Simulation.run never failed and Simulation.conclude never failed
}

fn main() -> u8 {
  // A rule that the audit finds broken ends the command with 1, or with 3 if output was lost too.
  claim no_rule_was_broken() or result == 1 or (result == 3 and carry_out failed io.Error(_))

  // The totals, which end by saying that no rule was broken, are only made if that's so.
  claim before Tally.summary { no_rule_was_broken() }

  options = cli.read<Options>("listings") catch e { return cli.report(e) }
  carry_out(options.command) catch e {
    return match e {
      Failure(:broken_rule(message)) => complain(1, "a rule was broken: {message}")
      Failure(:bad_input(message)) => complain(2, message)
      io.Error(reason) => complain(3, "the output is incomplete: {reason}")
    }
  }

  0
}

fn carry_out(command: Command) {
  io.with_stdout(write => match command {
    :run(run) => narrate(run, write)
    :invent(invent) => write(chaos.invent(invent.seed, invent.nodes, invent.steps).script())
    :stress(stress) => write(stress_summary(stress))
  })
}

fn narrate(run: Run, write: fn([u8]) fails io.Error) {
  script = io.reader_or_stdin(run.file?.path()).read_all() catch e { fail Failure.bad_input("{e}") }
  parsed = scenario.parse(script) catch bad {
    fail Failure.bad_input("line {bad.number}: {bad.problem.message}")
  }

  var tally = Tally()
  play(
    parsed,
    run.seed,
    run.patience,
    edit tally,
    event => write(story.tell(event)),
  ) catch Violation(violation) {
    fail Failure.broken_rule(violation.message)
  }

  write("\n{tally.summary()}The audit found no broken rule.\n")
}

fn stress_summary(stress: Stress) -> Text {
  var tally = Tally()
  for seed in 1..=stress.runs {
    invented = chaos.invent(seed, stress.nodes, stress.steps)
    play(invented, seed, usual_patience, edit tally, _ => {}) catch violation {
      invent = "listings invent --seed {seed} --nodes {stress.nodes} --steps {stress.steps}"
      fail Failure.broken_rule("{violation.message}. See: {invent} | listings run --seed {seed}")
    }
  }

  "{tally.summary()}The audit found no broken rule in {stress.runs.with_noun("run", "runs")}.\n"
}

// If a rule is broken, this first shows the events that led up to it.
fn play<E>(
  script: Scenario,
  seed: Int,
  patience: Duration,
  edit tally: Tally,
  show: fn(Event) fails E,
) {
  claim if succeeds { no_rule_was_broken() }

  var simulation = Simulation(script.node_count, seed, patience)
  var broken: Violation? = none
  {
    for step in script.steps {
      simulation.run(step)
      pass_on(simulation.take_events(), edit tally, show)
    }

    simulation.conclude()
  } catch Violation(violation) {
    broken = violation
  }

  pass_on(simulation.take_events(), edit tally, show)
  if broken is some(violation) { fail violation }
  tally.add_load(simulation.load)
}

fn pass_on<E>(events: [Event], edit tally: Tally, show: fn(Event) fails E) {
  for event in events {
    tally.add(event)
    show(event)
  }
}

fn complain(exit_code: u8, message: Str) -> u8 {
  io.report(exit_code, "listings: {system.unquoted_line(message)}")
}
