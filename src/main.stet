import cli
import io
import sockets
import system
import ./children { Pty }
import ./explain
import ./plan { Plan }
import ./program { Program }
import ./report { Report }
import ./routes { Route }
import ./survey
import ./trial { Outcome }
import ./window { Window }

// Tests a full-screen terminal program at the window sizes in a plan.
data Options {
  plan: cli.File,
  jobs: Jobs = 1,      // how many copies of the program may run at once
  only: List<Window>,  // try just this one of the plan's sizes, such as 80x24
  show: Window?,       // print the screens that the plan reaches at this size, and test nothing
} where show is none or only.is_empty(), "--show and --only can't be used together"

type Jobs = Int where it >= 1, "has to be at least 1"

Options is cli.Cli {
  plan as "PLAN", jobs as "-j --jobs N", only as "--only SIZE", show as "--show SIZE"
}

fn run_route(plan: Plan, route: Route) -> List<Outcome> {
  claim before Pty.start(command, window) { command == plan.command and window == route.windows[0] }
  claim after Pty.start returned _ { Pty.close called }

  // The resets run once each, in order, as far as one that fails. Only then does the program start.
  claim before children.run_reset(reset, _) {
    plan.resets.get(children.run_reset.calls.size) == reset and children.run_reset never failed
  }

  claim before Pty.start(_, _) {
    children.run_reset.calls.size == plan.resets.size
      and children.run_reset never failed
      and Pty.start never called
  }

  // A run whose reset failed has no screens to judge.
  claim if children.run_reset failed _ { fails }

  for reset in plan.resets { children.run_reset(reset, plan.reset_timeout) }

  var terminal = Pty.start(plan.command, route.windows[0])
  outcomes = with Program = edit terminal { trial.run(plan.script, route) } catch e {
    terminal.close()
    fail e
  }

  terminal.close()
  outcomes
}

fn show_screens(plan: Plan, window: Window) -> u8 {
  claim before io.write_stdout(_) { children.run_reset never failed }

  outcomes = run_route(plan, Route { way: :preview, windows: [window] })
  var text = ""
  for at, outcome in outcomes {
    scene = plan.script.scenes[at]
    if scene.name is some(name) { text.add("then {name}\n") }
    text.add(match outcome {
      :settled(screen) => explain.whole(screen, scene.changeable)
      :stopped(stop) => explain.stop(stop, scene.changeable)
    })
  }

  io.write_stdout(text)
  if outcomes.all(outcome => outcome is :settled(_)) { 0 } else { 1 }
}

spec fn has_passed_all(report: Report, sizes: [Window]) -> Bool {
  every window in sizes { report.has_passed(window) }
}

fn test_sizes(plan: Plan, only: [Window], jobs: Jobs) -> u8 {
  claim if succeeds {
    if only.all(window => plan.sizes.has(window)) {
      last survey.run returned report
        and result
          == if has_passed_all(report, if only.is_empty() { plan.sizes } else { only }) {
            0
          } else {
            1
          }
    } else {
      result == 2 and survey.run never called
    }
  }

  if only.first_where(window => not plan.sizes.has(window)) is some(stranger) {
    return complain("{stranger} isn't one of the plan's sizes")
  }

  sizes = plan.sizes.filter(window => only.is_empty() or only.has(window))
  shows_progress = Terminal.is_terminal(:error)
  report = survey.run(plan, sizes, jobs, shows_progress, route => run_route(plan, route))
  as_cleanup(() => io.write_stdout(report.text()))
  if report.warning() is some(warning) { io.print_error("everysize: {warning}") }
  report.exit_code(sizes)
}

fn complain(message: Str) -> u8 { io.report(2, "everysize: {system.unquoted_line(message)}") }

fn run(options: Options) -> u8 {
  claim if result == 0 and options.show is none { test_sizes returned 0 }
  claim never uses Pty.start except [run_route]

  {
    plan = plan.parse(io.read_text(options.plan.path()))
    if options.show is some(window) {
      show_screens(plan, window)
    } else {
      test_sizes(plan, options.only, options.jobs)
    }
  } catch e {
    match e {
      plan.PlanError(mistake) => {
        line = if mistake.line is some(number) { ":{number}" } else { "" }
        complain("{options.plan.text()}{line}: {mistake.message}")
      }
      children.CannotStart(reason) => complain(reason.message)
      io.Error(reason) => complain(reason.unquoted())
      program.Interrupted(_) => 1
    }
  }
}

fn main() -> u8 {
  claim every run(_) returned code { result == code }
  claim after cli.read returned _ { run called }

  options = cli.read<Options>("everysize") catch e { return cli.report(e) }
  (exit_code, received) = sockets.until_signal([:int, :term, :hup], 5s, () => run(options))
  if received is some(signal) { Signals.exit_with_signal(signal) }
  exit_code
}
