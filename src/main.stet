import cli
import io
import system
import ./night { Night }
import ./planner { Plan }
import ./report
import ./soundness { is_sound }

// Plans a night's charging for a depot's electric vans.
data Options {
  file: cli.FileOrDash,  // the night as JSON, or - for standard input
}

Options is cli.Cli { file as "FILE" }

table Outcome | exit_code: u8 {
  all_ready   | 0
  some_short  | 1
  bad_input   | 2
  output_lost | 3
}

fn complain(outcome: Outcome, message: Str) -> u8 {
  io.report(outcome.exit_code, "vancharge: {system.unquoted_line(message)}")
}

fn main() -> u8 {
  options = cli.read<Options>("vancharge") catch e { return cli.report(e) }
  bytes = io.reader_or_stdin(options.file.path()).read_all() catch e {
    return complain(:bad_input, "{e}")
  }

  text = bytes.utf8() else return complain(:bad_input, "the input isn't UTF-8")
  tonight = Night.read(text) catch e { return complain(:bad_input, e.message) }
  print_plan(tonight, planner.plan(tonight.depot, tonight.prices.map(price => price.units)))
}

fn print_plan(tonight: Night, plan: Plan) -> u8 {
  proved require is_sound(tonight.depot, plan.schedule)

  if plan.is_fallback {
    Log.line(
      "vancharge: warning: planned without prices, as the cheaper plan took charge from a van"
    )
  }

  planned = plan.schedule
  io.with_stdout(add => add(report.render(tonight, planned))) catch e {
    return complain(:output_lost, "the plan is incomplete: {e}")
  }

  short = report.short_count(tonight.depot, planned)
  if short > 0 {
    return complain(:some_short, "{short.with_noun("van", "vans")} will be short")
  }

  Outcome.all_ready.exit_code
}
