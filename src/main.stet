import cli
import io
import system
import ./explain
import ./plan { Plan }
import ./program { Program }
import ./pty { Pty }
import ./routes { Route }
import ./trial { Outcome }
import ./window { Window }

// Tests a full-screen terminal program at the window sizes in a plan.
data Options {
  plan: cli.File,
  show: Window,  // print the screen that the plan reaches at this size, and test nothing
}

Options is cli.Cli { plan as "PLAN", show as "--show SIZE" }

fn run_route(plan: Plan, route: Route) -> Outcome {
  var terminal = Pty.start(plan.command, route.windows[0])
  outcome = with Program = edit terminal { trial.run(plan.script, route) }
  terminal.close()
  outcome
}

fn complain(message: Str) -> u8 { io.report(2, "everysize: {system.unquoted_line(message)}") }

fn main() -> u8 {
  options = cli.read<Options>("everysize") catch e { return cli.report(e) }
  name = options.plan.text()
  text = io.read_text(options.plan.path()) catch e { return complain(e.unquoted()) }
  plan = plan.parse(text) catch e {
    return complain(
      if e.line is some(line) { "{name}:{line}: {e.message}" } else { "{name}: {e.message}" }
    )
  }

  outcome = run_route(plan, Route {
    way: :fresh,
    windows: [options.show],
  }) catch pty.CannotStart(e) {
    return complain(e.message)
  }

  changeable = plan.script.changeable
  io.write_stdout(match outcome {
    :settled(screen) => explain.whole(screen, changeable)
    :stopped(stop) => explain.stop(stop, changeable)
  })

  if outcome is :settled(_) { 0 } else { 1 }
}
