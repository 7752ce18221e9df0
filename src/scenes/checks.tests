// Running health checks, and what they mean for a standby.
import exec { Script }
import sim
import server/scenarios { read_file, run_command, wait }
import ../main { with_group }
import ../messages
import ./helpers {
  checks_started, hangs, headline, hold_up, is_sick, keep_reporting, log_of, passes, probation_2s,
  probation_2s_doubling_backoff, promotions, queue_checks, refusal, report, saved_state, set_check,
  standing, start_checked, start_checked_leader, start_copy, status, stubborn_worker, take_lock,
  workers_started,
}

with scenarios
with messages

test "a check's options need a check, and only the grace may be zero" {
  with_group(probation_2s, () => {
    options: Str = each(
      "--check true --check-failures 0",
      "--check true --check-failures -1",
      "--check true --check-timeout 0s",
      "--check true --check-timeout -1s",
      "--check true --check-every 0s",
      "--check true --check-every -1s",
      "--check true --check-grace -1s",
      "--check-every 1s",
      "--check-timeout 5s",
      "--check-failures 3",
      "--check-grace 0s",
    )
    expect run_command("run g a --promote a {options} -- worker").exit_code == 2
    expect Exec.calls.is_empty()
  })
}

test "the first check starts with the worker, and by default has five seconds and a pause of two" {
  with_group("--max-gap 5 --settle 1h", () => {
    set_check("a", hangs)
    a = start_copy("a", 1, 10, "--check check-a")
    expect checks_started("a") == 1
    wait(4800ms)
    expect not a.stderr().contains("failing")
    wait(2s)
    expect checks_started("a") == 1 and a.stderr().contains("failing")
    wait(400ms)
    expect checks_started("a") == 2
  })
}

test "the wrapper says once when checks begin to fail, and once when they pass again" {
  with_group("--max-gap 5 --settle 1h", () => {
    a = start_checked("a", 1, "--check-failures 1000 --check-grace 0s")
    (script, why) = each(
      (is_sick, "it exited with code 1"),
      (Script { steps: [:sleep(1100ms)] }, "it took too long"),
      (Script { runnable: false }, "can't run sh: it isn't a program"),
    )
    set_check("a", script)
    wait(3s)
    set_check("a", passes)
    wait(2s)
    expect a.stderr().lines()[1..]
      == ["standby a: failing its check: {why}", "standby a: passing its check again"]
  })
}

test "checks are timed truly while the wrapper waits for its turn" {
  with_group(probation_2s, () => {
    a = start_checked("a", 1)
    wait(2s)
    is_late = each(false, true)
    set_check("a", Script { steps: [:sleep(if is_late { 1100ms } else { 900ms })] })
    hold_up(:locked_folder, 8s)
    expect a.stderr().count("its check") == if is_late { 1 } else { 0 }
  })
}

test "a check that's under way is killed for a promotion or a stop, and none runs during those" {
  with_group("--max-gap 5 --settle 500ms", () => {
    Exec.register("worker", stubborn_worker)
    Exec.register("sh", Script { steps: [:sleep(2s)] }, ["a"])
    queue_checks("a", "+")
    set_check("a", Script { steps: [:sleep(950ms), :stderr("survived\n")], code: 1 })
    a = start_checked("a", 1)
    wait(2500ms)
    expect headline() == "term 1: a is being promoted" and checks_started("a") == 2

    while checks_started("a") == 2 { wait(100ms) }
    expect headline() == "term 1: a leads"
    a.signal(:term)
    expect a.wait_for_exit(11s) == 0 and checks_started("a") == 3
    expect Exec.signals[..3] == [:kill, :kill, :term]
    expect not a.stderr().contains("survived") and not a.stderr().contains("its check")
  })
}

test "checks go on beside one that won't die, whose late end counts for nothing" {
  with_group("--max-gap 5 --settle 1h", () => {
    Exec.register_once("sh", Script { steps: [:sleep(3s)], code: 1 }, ["check-a"])
    Exec.signal.answer_next(:done)
    a = start_checked("a", 1)
    wait(2s)
    expect standing("a") == "ready"
    wait(2s)
    expect a.stderr().lines()[1..]
      == ["standby a: failing its check: it took too long", "standby a: passing its check"]
  })
}

test "a copy that's failing its check is only promoted by force, but its position counts" {
  with_group(probation_2s_doubling_backoff, () => {
    a = start_checked_leader()
    _ = start_checked("b", 2, "--check-failures 1000")
    _ = start_checked("c", 3)
    report("b", 12)
    set_check("b", is_sick)
    wait(500ms)
    expect standing("b") == "failing its check" and standing("c") == "ready"
    expect run_command("promote g b")
      == refusal("b can't lead: failing its check (--force overrides that)")

    a.signal(:term)
    wait(2s)
    expect status().starts_with("term 2: c leads\nmark 12,")
    expect log_of(2)[2] == "passed over b (rank 2, position 12): failing its check"

    expect run_command("promote g b --force").exit_code == 0
    keep_reporting(["c"], 12, 5s)
    expect headline() == "term 3: b leads" and standing("b") == "leader, failing its check"
  })
}

test "a hanging check leaves its copy unfit, and doesn't hold up its wrapper" {
  with_group(probation_2s_doubling_backoff, () => {
    set_check("b", hangs)
    b = start_copy("b", 2, 10, "--check check-b --check-timeout 1m")
    wait(7s)
    expect standing("b") == "no check passed yet" and promotions() == ""
    expect run_command("promote g b")
      == refusal("b can't lead: no check passed yet (--force overrides that)")

    if each(false, true) { Exec.signal.answer_next(:done) }  // The check's kill has no effect.
    b.signal(:term)
    expect b.wait_for_exit(500ms) == 0
  })
}

test "a forced leader is only said to be failing once a check has failed" {
  with_group(probation_2s_doubling_backoff, () => {
    has_failed = each(false, true)
    set_check("a", if has_failed { is_sick } else { hangs })
    _ = start_copy("a", 1, 10, "--check check-a --check-timeout 1m")
    expect run_command("promote g a --force").exit_code == 0
    wait(2s)
    expect standing("a") == if has_failed { "leader, failing its check" } else { "leader" }
  })
}

test "a new worker isn't promoted on the last one's pass" {
  with_group("--max-gap 5 --settle 1s --backoff 0s", () => {
    Exec.register_once("worker", Script { steps: [:sleep(500ms)], code: 3 })
    queue_checks("a", "+")
    set_check("a", hangs)
    _ = start_copy("a", 1, 10, "--check check-a --check-timeout 1m")
    keep_reporting(["a"], 10, 5s)
    expect standing("a") == "no check passed yet" and promotions() == ""
  })
}

test "a copy isn't promoted if its check fails while it waits for its turn" {
  with_group("--max-gap 5 --settle 1s", () => {
    a = start_checked("a", 1, "--check-failures 1000")
    wait(500ms)
    lock = take_lock("g/")
    wait(500ms)
    set_check("a", is_sick)
    while not a.stderr().contains("failing its check") { wait(10ms) }
    expect read_file("g/copies/a/card.json")?.contains("passing") == true
    _ = take lock
    wait(2s)
    expect headline() == "term 0: nobody has led yet"

    set_check("a", passes)
    wait(1s)
    expect promotions() == "a1"
  })
}

test "a standby that never passes is started again once its grace is over, as a crash" {
  with_group(probation_2s_doubling_backoff, () => {
    _ = start_checked_leader()
    set_check("b", is_sick)
    b = start_checked("b", 2, "--check-grace 3s")
    wait(2s)
    expect saved_state().crashes_of("b") == 0 and standing("b") == "no check passed yet"
    expect run_command("step-down g") == refusal("no other copy is fit to lead")

    wait(5s)
    expect workers_started("b") == 2 and saved_state().crashes_of("b") == 1
    expect headline() == "term 1: a leads" and b.stderr().contains("b: failed its checks\n")

    set_check("b", passes)
    keep_reporting(["b"], 10, 500ms)
    expect standing("b") == "ready"
  })
}

test "a standby is stopped at its third failure in a row, however soon it would pass again" {
  with_group("--max-gap 5 --settle 1h", () => {
    failures = each(2, 3)
    queue_checks("a", "+" + "-".repeat(failures))
    _ = start_copy("a", 1, 10, "--check check-a --check-every 50ms")
    if each(false, true) { hold_up(:locked_folder, 2s) }
    wait(2s)
    expect workers_started("a") == if failures == 3 { 2 } else { 1 }
  })
}

test "by default, failures count after thirty seconds" {
  sim.set_max_delay(0ms)  // Checks end at 30, 32 and 34 seconds.
  with_group("--max-gap 5", () => {
    set_check("a", is_sick)
    _ = start_copy("a", 1, 10, "--check check-a")
    wait(33s)
    expect Exec.signals.is_empty()
    wait(2s)
    expect saved_state().crashes_of("a") == 1
  })
}
