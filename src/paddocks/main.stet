// The command, which reads a farm file and prints its plan.
import cli
import io
import paddocks { Farm, LeftOutMove, Regrouping }
import system
import unix { Stderr }

// Plans herd moves that let every paddock recover. Exits with 1 if a herd runs short.
data Options {
  farm: cli.File,  // the farm file, in JSON
}

Options is cli.Cli { farm as "FARM" }

const all_fed: u8 = 0
const runs_short: u8 = 1
const bad_input: u8 = 2
const output_lost: u8 = 3

fn main() -> u8 {
  // A run only looks clean if a whole line was written for each thing that its plan leaves out.
  claim if result == all_fed or result == runs_short {
    every paddocks.plan(farm) returned plan {
      Stderr.write.calls.count(call => call.result is :done)
        == farm.regroupings.count(regrouping => regrouping.date() > farm.end) + plan.left_out.size
    }
  }

  options = cli.read<Options>("paddocks") catch e { return cli.report(e) }
  farm = Farm.from_json(io.read(options.farm.path())) catch e { return complain(bad_input, "{e}") }
  plan = paddocks.plan(farm) catch e { return complain(bad_input, "{e}") }

  has_warned =
    warn(plan.left_out_regroupings.map(warning_of_regrouping) + plan.left_out.map(warning_of_move))

  io.write_stdout(paddocks.render(plan)) catch e {
    return complain(output_lost, "the plan wasn't all written: {e}")
  }

  if not has_warned { return output_lost }
  if plan.shortfalls().is_empty() { all_fed } else { runs_short }
}

// Such a date may be a slip, or the plan may just cover a part of a longer file.
fn warning_of_regrouping(regrouping: Regrouping) -> Text {
  "the regrouping on {regrouping.date()} is after the end, and was left out"
}

fn warning_of_move(left_out: LeftOutMove) -> Text {
  LeftOutMove { move, reason } = left_out
  what = "the move of \"{move.herd}\" to \"{move.paddock}\" on {move.date}"
  "{what} was left out, because {reason}"
}

// Returns false if one of them couldn't be written whole, which `Log.line` wouldn't report.
fn warn(warnings: [Text]) -> Bool {
  claim result == (Stderr.write.calls.count(call => call.result is :done) == warnings.size)

  var written = 0
  for warning in warnings {
    line = system.unquoted_line("paddocks: warning: {warning}").unquoted()
    if Stderr.write("{line}\n") is :done { written += 1 }
  }

  written == warnings.size
}

fn complain(exit_code: u8, message: Str) -> u8 {
  io.report(exit_code, "paddocks: {system.unquoted_line(message)}")
}
