// These tests run the real main on a simulated machine. The scripts in test/ use real processes.
import exec { Script }
import server/scenarios {
  CommandResult, HostProcess, check_all_or_nothing, read_file, run_command, start_command, wait,
  write_file,
}

with scenarios

// Runs a scene on a machine that has a group in the folder g.
fn with_group(settings: Str, scene: fn()) {
  scenarios.run(main, autostart: false, () => {
    expect run_command("init g {settings}") == CommandResult {}
    Exec.only_scripts = true
    Exec.register("worker", Script { steps: [:sleep(1000h)] })
    scene()
  })
}

fn status() -> Text { run_command("status g").stdout }

// The tests report on behalf of the workers, which only sleep.
fn report(name: Str, position: Int) { write_file("g/copies/{name}/position", "{position}\n") }

fn start_copy(name: Str, rank: Int, position: Int) -> HostProcess {
  process = start_command("run g {name} --rank {rank} -- worker {name}")
  wait(100ms)
  report(name, position)
  process
}

// Returns the last column of the copy's row in the status report.
fn standing(name: Str) -> Text {
  row = status().lines().first_where(line => line.starts_with("{name} ")) else return "unknown"
  row.words().list()[3..].join(" ")
}

fn refusal(message: Str) -> CommandResult {
  CommandResult { exit_code: 1, stderr: "standby: {message}\n" }
}

test "init makes a group, and a second init replaces its settings" {
  with_group("--max-gap 10", () => {
    expect status() == "term 0: nobody has led yet\nmark 0, allowed gap 10\n"
    expect run_command("init g --max-gap 5") == CommandResult {}
    expect status() == "term 0: nobody has led yet\nmark 0, allowed gap 5\n"
  })
}

test "whatever fails during init, the settings are the old ones or the new" {
  with_group("--max-gap 10", () => check_all_or_nothing("init g --max-gap 5", reads: ["status g"]))
}

test "a wrong command line, or a folder with no group, is refused" {
  with_group("--max-gap 10", () => {
    expect run_command("init h").exit_code == 2
    expect run_command("init h --max-gap -1").exit_code == 2
    expect run_command("status h")
      == refusal("there's no group in that folder; make one with `standby init`")
  })
}

test "a damaged state isn't replaced, since its terms would start again" {
  with_group("--max-gap 10", () => {
    write_file("g/state.json", "oops")
    result = run_command(each("init g --max-gap 5", "status g"))
    expect result.exit_code == 1 and result.stderr.contains("state.json can't be read")
    expect read_file("g/state.json") == "oops"
  })
}

test "status shows each copy's rank and position" {
  with_group("--max-gap 10", () => {
    _ = start_copy("b", 2, 100)
    _ = start_copy("a", 1, 80)
    _ = start_command("run g c -- worker")
    wait(100ms)
    expect status() == """
      term 0: nobody has led yet
      mark 100, allowed gap 10

      COPY  RANK  POSITION  STANDING
      a        1        80  20 behind, which is over the allowed gap
      b        2       100  ready
      c      100         -  no position reported

      """
  })
}

test "a signal stops the worker, and then the wrapper" {
  with_group("--max-gap 10", () => {
    a = start_copy("a", 1, 100)
    a.signal(each(:term, :int, :hup))
    expect a.wait_for_exit(1s) == 0 and Exec.signals.has(:term)
    expect a.stderr() == "standby a: started as a standby\nstandby a: was stopped\n"
    expect standing("a") == "not running"
  })
}

test "a worker that crashes is started again, and one that finishes isn't" {
  with_group("--max-gap 10", () => {
    Exec.register_once("worker", Script { steps: [:sleep(500ms)], code: 3 })
    Exec.register_once("worker", Script { steps: [:sleep(1s)] })
    a = start_copy("a", 1, 100)
    wait(2s)
    expect standing("a") == "no position reported"  // The old worker's report is gone.
    expect a.wait_for_exit(5s) == 0 and Exec.calls.size == 2
    expect a.stderr().contains("standby a: crashed with exit code 3\n")
  })
}

test "a name that's in use, or a worker that's missing, is refused" {
  with_group("--max-gap 10", () => {
    _ = start_copy("a", 1, 100)
    expect run_command("run g a -- worker") == refusal("a copy named a is already running")
    expect run_command("run g b -- absent") == refusal("can't run absent: no such file or folder")
    expect run_command("run g ../b -- worker").exit_code == 2
    expect run_command("run g b").exit_code == 2
  })
}

test "a garbled report is mentioned once, and the last good one stands" {
  with_group("--max-gap 10", () => {
    a = start_copy("a", 1, 100)
    wait(500ms)
    write_file("g/copies/a/position", "soon")
    wait(1s)
    expect a.stderr().count("the position file doesn't hold a position") == 1
    expect status().contains("mark 100,")
  })
}
