// The command, which reads a farm file and prints its plan.
import cli
import io
import paddocks { Farm, LeftOutMove }
import system
import unix { Stderr }

// Plans herd moves that let every paddock recover. Exits with 1 if a herd runs short.
data Options {
  farm: cli.File,  // the farm file, in JSON
}

Options is cli.Cli { farm as "FARM" }

const all_fed: u8 = 0
const runs_short: u8 = 1
const bad_input: u8 = 2
const output_lost: u8 = 3

fn main() -> u8 {
  // A run only looks clean if a whole line was written for each thing that its plan leaves out.
  claim if result == all_fed or result == runs_short {
    every paddocks.plan(farm) returned plan {
      Stderr.write.calls.count(call => call.result is :done)
        == farm.regroupings.count(regrouping => regrouping.date() > farm.end) + plan.left_out.size
    }
  }

  options = cli.read<Options>("paddocks") catch e { return cli.report(e) }
  farm = Farm.from_json(io.read(options.farm.path())) catch e { return complain(bad_input, "{e}") }
  plan = paddocks.plan(farm) catch e { return complain(bad_input, "{e}") }

  warn_of_late_regroupings(farm)
  for left_out in plan.left_out { warn_of_move(left_out) }
  io.write_stdout(paddocks.render(plan)) catch e {
    return complain(output_lost, "the plan wasn't all written: {e}")
  }

  if plan.shortfalls().is_empty() { all_fed } else { runs_short }
}

// Such a date may be a slip, or the plan may just cover a part of a longer file.
fn warn_of_late_regroupings(farm: Farm) {
  for regrouping in farm.regroupings {
    if regrouping.date() <= farm.end { continue }
    date = system.unquoted_line("{regrouping.date()}")
    Log.line("paddocks: warning: the regrouping on {date} is after the end, and was left out")
  }
}

fn warn_of_move(left_out: LeftOutMove) {
  LeftOutMove { move, reason } = left_out
  what = "the move of \"{move.herd}\" to \"{move.paddock}\" on {move.date}"
  Log.line(system.unquoted_line("paddocks: warning: {what} was left out, because {reason}"))
}

fn complain(exit_code: u8, message: Str) -> u8 {
  io.report(exit_code, "paddocks: {system.unquoted_line(message)}")
}
