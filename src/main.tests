// These tests run the real main on a simulated machine. The scripts in test/ use real processes.
import exec { Orphan, Script }
import tasks
import server/scenarios { CommandResult, run_command, start_command }

with scenarios

const greeting =
  `ending "greets" { exit 0 stdout { "hi {who}" recommended ("say bye") "bye {who}" } } `
    + `ending "refuses" { exit 1 stderr "no" }`

// Runs the tool on a program that plays `script`.
fn judge_script(script: Script, options: Str = "-e test") -> CommandResult {
  var outcome = CommandResult {}
  scenarios.run(main, autostart: false, files: [("test", greeting), ("bad", "ending")], () => {
    Exec.register("impl", script)
    outcome = run_command("{options} impl --flag")
  })

  outcome
}

fn summary(outcome: CommandResult) -> Text { "{outcome.exit_code} {outcome.stdout.cut('\n').0}" }

test "a conforming run, whose lines arrive in pieces" {
  expect judge_script(Script { steps: [:stdout("hi a"), :sleep(1s), :stdout("nn\nbye ann\n")] })
    == CommandResult {
      stdout: "conforms: ending \"greets\"\nstatus: exit 0\n"
        + "furthest point: the end of the run\nbound: who = \"ann\"\n",
    }
}

test "each verdict has its exit code" {
  (script, options, expected): (Script, Str, Str) = each(
    (Script { steps: [:stderr("no\n")], code: 1 }, "", `0 conforms: ending "refuses"`),
    (Script { steps: [:stderr("no\n")] }, "", "1 violation: no permitted ending matches"),
    (Script { steps: [:stdout("hi ann\n")] }, "", `3 missed recommendation: ending "greets"`),
    (
      Script { steps: [:stdout("hi ann\n")] },
      "--budget 5",
      "4 undecided: the search budget ran out",
    ),
  )
  expect summary(judge_script(script, "-e test {options}")) == expected
}

test "permitted output doesn't pass if a limit stopped the run" {
  script = Script { steps: [:stdout("hi ann\nbye ann\n"), :sleep(5s)] }
  expect summary(judge_script(script, "-e test " + each("--timeout 4s", "--max-output 14")))
    == "1 violation: the run had to be stopped"
}

test "a status that no ending permits is a violation, even with no budget" {
  expect judge_script(Script { steps: [:stdout("hi\n")], code: 3 }, "-e test --budget 0")
    == CommandResult {
      exit_code: 1,
      stdout: "violation: no permitted ending matches\nstatus: exit 3\n"
        + "furthest point: at least stdout line 1\n  found:  \"hi\"\n",
    }
}

test "a stopped run is a violation, even with no budget" {
  expect judge_script(Script { steps: [:sleep(5s)] }, "-e test --budget 0 --timeout 200ms")
    == CommandResult {
      exit_code: 1,
      stdout: "violation: the run had to be stopped\n"
        + "status: stopped, since it or a process that it started was still running after 200ms\n"
        + "furthest point: at least the end of stdout\n",
    }
}

test "a permitted status is undecided with no budget" {
  expect judge_script(Script { steps: [:stdout("hi\n")] }, "-e test --budget 0") == CommandResult {
    exit_code: 4,
    stdout: "undecided: the search budget ran out\nstatus: exit 0\n"
      + "furthest point: stdout line 1\n  found:  \"hi\"\n",
  }
}

test "a stopped run is a violation beside any orphan, which is killed only if it must be the run's" {
  own_children: List<Orphan> = each([], [Orphan { pid: 7 }], [Orphan { pid: 7, is_running: true }])
  orphan = Orphan { pid: 8, is_running: each(true, false) }
  limit = each("--timeout 3s", "--max-output 1")
  scenarios.run(main, autostart: false, files: [("test", greeting)], () => {
    Exec.register("impl", Script { steps: [:sleep(2s), :stdout("hi ann\n"), :sleep(1h)] })
    Exec.orphans = own_children
    tool = start_command("-e test {limit} impl")
    _ = tasks.sleep(1s)
    Exec.orphans.push(orphan)

    expect tool.wait_for_exit(1m) == 1
    killed = Exec.orphans.filter(child => child.killed_by is not none).map(child => child.pid)
    expect killed == if own_children.is_empty() and orphan.is_running { [8] } else { [] }
  })
}

test "a stopped run is a violation even if what it left behind can't be found" {
  scenarios.run(main, autostart: false, files: [("test", greeting)], () => {
    Exec.register("impl", Script { steps: [:sleep(1h)] })
    Exec.adopted.answer_next(:ok([]))
    Exec.adopted.answer_next(:failed(:denied))
    outcome = run_command("-e test impl")
    expect summary(outcome) == "1 violation: the run had to be stopped"
    expect outcome.stderr
      == "everyway: after stopping the run, its processes can't be listed: access is denied\n"
  })
}

test "a mistake of the user's gives no verdict" {
  (options, message): (Str, Str) = each(
    ("-e gone", "gone: no such file or folder"),
    ("-e bad", "bad:1:7: expected `\"`"),
    ("-e test --input gone", "gone: no such file or folder"),
    ("-e test --timeout 0s", "--timeout: has to be more than 0s (see --help)"),
    ("-e test --budget=-1", "--budget: can't be negative (see --help)"),
    (
      "-e test --max-output lots",
      "--max-output has to be a size, such as 4096, 64K or 512M (see --help)",
    ),
  )
  expect judge_script(Script {}, options)
    == CommandResult { exit_code: 2, stderr: "everyway: {message}\n" }
}

test "a mistake in an `each` is reported before the program starts" {
  source = [
    `ending "ok" {`,
    `  exit 0`,
    `  stdout {`,
    `    repeat each (handle) { "open {handle:digits}" "close {handle}" }`,
    `    "the last was {handle}"`,
    `  }`,
    `}`,
  ].join("\n")
  scenarios.run(main, autostart: false, files: [("test", source)], () => {
    expect run_command("-e test impl") == CommandResult {
      exit_code: 2,
      stderr: "everyway: test:4:18: `handle` is listed here, "
        + "but line 5 uses it where no each lists it\n",
    }
  })
}

test "a program that can't start gives no verdict" {
  expect judge_script(Script { runnable: false })
    == CommandResult { exit_code: 2, stderr: "everyway: can't run impl: it isn't a program\n" }
}

// Each option's name, and ways to give it.
const spellings: List<(Text, List<Text>)> = [
  ("--expect", ["-e test", "-etest", "--expect test", "--expect=other"]),
  ("--input", ["--input test", "--input=other"]),
  ("--timeout", ["--timeout 5s", "--timeout=10s"]),
  ("--max-output", ["--max-output 1M", "--max-output=9"]),
  ("--max-memory", ["--max-memory 1G", "--max-memory=2G"]),
  ("--max-file-size", ["--max-file-size 1G", "--max-file-size=2G"]),
  ("--budget", ["--budget 1000", "--budget=2000"]),
]

test "an option that's given twice is a mistake, and nothing is run" {
  (name, ways) = each(spellings)
  between = if name == "--expect" { "--timeout 5s" } else { "-e test" }
  command_line = "{each(ways)} {between} {each(ways)} impl"
  scenarios.run(main, autostart: false, files: [("test", greeting), ("other", greeting)], () => {
    Exec.register("impl", Script {})
    expect run_command(command_line)
      == CommandResult { exit_code: 2, stderr: "everyway: {name} was given twice (see --help)\n" }
    expect Exec.calls.is_empty()
  })
}

test "what follows the program's name is passed to it, even if it repeats an option" {
  scenarios.run(main, autostart: false, files: [("test", greeting)], () => {
    Exec.register("impl", Script { steps: [:stderr("no\n")], code: 1 })
    expect run_command("-e test impl -e a -e c").exit_code == 0
    expect Exec.calls == [["impl", "-e", "a", "-e", "c"]]
  })
}
