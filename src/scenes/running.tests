// Running a copy: its name, its reports and the restarts of its worker.
import exec { Script }
import server/scenarios { run_command, wait, write_file }
import ../main { with_group }
import ../messages
import ./helpers { headline, hold_up, refusal, standing, start_copy, start_three, status }

with scenarios
with messages

test "a worker that crashes is started again, and one that finishes isn't" {
  with_group("--max-gap 10", () => {
    Exec.register_once("worker", Script { steps: [:sleep(500ms)], code: 3 })
    Exec.register_once("worker", Script { steps: [:sleep(1s)] })
    a = start_copy("a", 1, 100)
    wait(2s)
    expect standing("a") == "no position reported"  // The old worker's report is gone.
    expect a.wait_for_exit(5s) == 0 and Exec.calls.size == 2
    expect a.stderr().contains("standby a: crashed with exit code 3\n")
  })
}

test "a name that's in use, or a worker that's missing, is refused" {
  with_group("--max-gap 10", () => {
    _ = start_copy("a", 1, 100)
    expect run_command("run g a --promote true -- worker")
      == refusal("a copy named a is already running")
    expect run_command("run g b --promote true -- absent")
      == refusal("can't run absent: no such file or folder")
    expect run_command("run g ../b --promote true -- worker").exit_code == 2
    expect run_command("run g b --promote true").exit_code == 2
  })
}

test "a name stays in use while its worker is being restarted" {
  with_group("--max-gap 10", () => {
    Exec.register("worker", Script { steps: [:sleep(200ms)], code: 1 }, ["a"])
    a = start_copy("a", 1, 100)
    expect run_command("run g a --promote true -- worker")
      == refusal("a copy named a is already running")
    expect Exec.calls.size > 1 and not a.stderr().contains("still running")
  })
}

test "a garbled report is mentioned once, and the last good one stands" {
  with_group("--max-gap 10", () => {
    a = start_copy("a", 1, 100)
    wait(500ms)
    write_file("g/copies/a/position", "soon")
    wait(1s)
    expect a.stderr().count("the position file doesn't hold a position") == 1
    expect status().contains("mark 100,")
  })
}

test "a leader carries on through a full disk" {
  with_group("--max-gap 10", () => {
    _ = start_three(100, 100)
    hold_up(:full_disk, 10s)
    wait(5s)
    expect headline() == "term 1: a leads" and Exec.signals.is_empty()
  })
}
