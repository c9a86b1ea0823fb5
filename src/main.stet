// listings run [FILE]
//
// The command that drives the simulator. Only this module reads and writes.
import cli
import io
import system
import ./audit { Violation }
import ./scenario { Scenario }
import ./simulation { Simulation }
import ./story

// Simulates searches for homes that are answered by followers, and not by the leader.
data Options { command: Command }

type Command =
  | run(Run)  // play a scenario, and explain each search

data Run {
  file: cli.FileOrDash?,    // the scenario, or else standard input
  seed: Int = 1,            // decides each packet's delay and each node's timers
  patience: Patience = 5s,  // how long the client tries each request
}

type Patience = Duration where it > 0s, "has to be more than 0s"

Options is cli.Cli { command as "COMMAND" }
Run is cli.Cli { file as "FILE" }

const broken_rule_code: u8 = 1
const bad_input_code: u8 = 2
const lost_output_code: u8 = 3

fn main() -> u8 {
  options = cli.read<Options>("listings") catch e { return cli.report(e) }
  match options.command {
    :run(run) => run_file(run)
  }
}

fn run_file(run: Run) -> u8 {
  script = io.reader_or_stdin(run.file?.path()).read_all() catch e {
    return complain(bad_input_code, "{e}")
  }

  parsed = scenario.parse(script) catch bad {
    return complain(bad_input_code, "line {bad.number}: {bad.problem.message}")
  }

  io.with_stdout(write => narrate(parsed, run.seed, run.patience, write)) catch e {
    return match e {
      Violation(violation) => complain(broken_rule_code, "a rule was broken: {violation.message}")
      io.Error(reason) => complain(lost_output_code, "the output is incomplete: {reason}")
    }
  }

  0
}

fn narrate(script: Scenario, seed: Int, patience: Duration, write: fn([u8]) fails io.Error) {
  var simulation = Simulation(script.node_count, seed, patience)
  for step in script.steps + [:wait_for_requests] {
    var broken: Violation? = none
    simulation.run(step) catch violation { broken = violation }
    for event in simulation.take_events() { write(story.tell(event)) }
    if broken is some(violation) { fail violation }
  }
}

fn complain(exit_code: u8, message: Str) -> u8 {
  io.report(exit_code, "listings: {system.unquoted_line(message)}")
}
