// These run the real main on a simulated machine, with a scripted child.
import exec { Script }
import server/scenarios { CommandResult, run_command, start_command }

const files: [(Str, [u8])] = [
  ("plan", "run app --fast\nsizes 10x2 20x2\nvisible 'Hello, world'"),
  ("typo", "run app\nsises 10x2 20x2"),
]

fn with_plans(scene: fn()) { scenarios.run(main, autostart: false, files: files, scene) }

fn greeter() -> Script { Script { steps: [:stdout("Hello, world"), :sleep(1h)] } }

test "the exit code says whether every size that was asked for passed" with scenarios {
  with_plans(() => {
    Exec.register("app", greeter())
    expect run_command("plan").exit_code == 1
    result = run_command("plan --only 20x2")
    expect result.exit_code == 0
    expect result.stdout.contains("2   -  pass\n")
      and result.stdout.contains("1 passed, 1 not tried")
  })
}

test "a screen can be shown at any size" with scenarios {
  with_plans(() => {
    Exec.register("app", greeter())
    expect run_command("plan --show 7x3")
      == CommandResult { stdout: "          1 |Hello, |\n          2 |world  |\n" }
  })
}

test "a mistake is reported with exit code 2, and nothing is run" with scenarios {
  with_plans(() => {
    Exec.register("app", greeter())
    expect run_command("typo")
      == CommandResult { exit_code: 2, stderr: "everysize: typo:2: unknown keyword sises\n" }
    expect run_command("plan --only 9x9")
      == CommandResult { exit_code: 2, stderr: "everysize: 9x9 isn't one of the plan's sizes\n" }
    expect run_command("lost")
      == CommandResult { exit_code: 2, stderr: "everysize: lost: no such file or folder\n" }
    expect run_command("plan -j 0").exit_code == 2
    expect Exec.calls.is_empty()
  })
}

test "someone at a terminal sees each verdict as it comes" with scenarios {
  with_plans(() => {
    Exec.register("app", greeter())
    expect run_command("plan").stderr == ""
    process = start_command("plan", has_terminal: true)
    expect process.wait_for_exit(1m) == 1
    expect process.terminal_output().lines()[..2] == ["10x2 FAIL", "20x2 pass"]
  })
}
