// An unhealthy leader is replaced, but only by a copy that's fit.
import exec { Script }
import server/scenarios { power_loss, read_file, run_command, wait }
import ../main { with_group }
import ../messages
import ./helpers {
  checks_started, hangs, headline, is_sick, keep_reporting, log_of, passes, probation_1h_backoff_1m,
  probation_2s, probation_2s_doubling_backoff, promotions, queue_checks, ready_but_suspect, report,
  saved_state, set_check, standing, start_checked, start_checked_leader, start_copy, take_lock,
  workers_started,
}

with scenarios
with messages

const unhealthy_line = "a is unhealthy, but no other copy is fit to lead"
const recovered_line = "a is healthy again"

// Fails b's checks and then a's, and returns once a has been kept. Its next check is 4 seconds off.
fn start_shared_fault() {
  _ = start_copy("a", 1, 10, "--check check-a --check-every 4s --check-failures 1")
  _ = start_checked("b", 2, "--check-failures 1000")
  wait(1500ms)
  expect headline() == "term 1: a leads" and standing("b") == "ready"
  set_check("b", is_sick)
  wait(1s)
  set_check("a", is_sick)
  while not log_of(1).has(unhealthy_line) { wait(50ms) }
}

const fails_slowly = Script { steps: [:sleep(3s)], code: 1 }

test "a leader whose checks time out is replaced, and comes back after its probation" {
  with_group(probation_2s_doubling_backoff, () => {
    _ = start_checked_leader()
    _ = start_checked("b", 2)
    for _ in 0..3 { Exec.register_once("sh", hangs, ["check-a"]) }
    wait(3s)
    expect standing("a") == "leader, failing its check"
    keep_reporting(["a"], 10, 2s)
    expect log_of(2)[0] == "chose b (rank 2, position 10) after a failed its checks; the mark is 10"
    expect workers_started("a") == 2 and saved_state().crashes_of("a") == 1
    keep_reporting(["a"], 10, 4s)
    expect headline() == "term 3: a leads" and log_of(1).size == 1
  })
}

test "a leader that never fails three checks in a row stays" {
  with_group(probation_2s_doubling_backoff, () => {
    _ = start_checked_leader()
    _ = start_checked("b", 2)
    log = read_file("g/log")
    queue_checks("a", "--+--")
    wait(5s)
    expect headline() == "term 1: a leads" and read_file("g/log") == log
    expect workers_started("a") == 1 and saved_state().crashes_of("a") == 0
  })
}

test "an unhealthy leader stays until another copy is fit, and each spell is logged once" {
  with_group(probation_2s_doubling_backoff, () => {
    _ = start_checked_leader()
    report("a", 20)
    _ = start_checked("b", 2)
    set_check("a", is_sick)
    wait(3s)
    expect workers_started("a") == 1 and standing("a") == "leader, failing its check"
    expect log_of(1)[1..] == [unhealthy_line]

    set_check("a", passes)
    wait(1s)
    expect log_of(1)[1..] == [unhealthy_line, recovered_line] and standing("a") == "leader"

    set_check("a", is_sick)
    wait(2s)
    report("b", 20)
    wait(2s)
    expect log_of(1)[1..] == [unhealthy_line, recovered_line, unhealthy_line]
    expect headline() == "term 2: b leads" and log_of(2)[0].contains("after a failed its checks")
  })
}

test "a copy with no check takes over from an unhealthy leader, however that was chosen" {
  with_group(probation_2s_doubling_backoff, () => {
    set_check("b", is_sick)
    _ = start_checked("a", 1)
    expect run_command(each("status g", "promote g a", "promote g a --force")).exit_code == 0
    _ = start_copy("b", 2, 10)
    wait(2s)
    expect standing("b") == "ready"
    set_check("a", is_sick)
    wait(3s)
    expect promotions() == "a1 b2" and checks_started("b") == 0
  })
}

test "a suspect favorite takes over from an unhealthy leader, but not from one with fewer failures" {
  with_group(probation_2s, () => {
    Exec.register_once("sh", is_sick, ["a"])
    _ = start_copy("a", 1, 10)
    _ = start_checked("b", 2, "--check-failures 25")
    keep_reporting(["a"], 10, 4s)
    set_check("b", is_sick)
    wait(4s)
    expect promotions() == "a1 b2" and standing("a") == ready_but_suspect
    wait(3s)
    expect promotions() == "a1 b2 a3"
  })
}

test "a check that fails everywhere doesn't cost the leader" {
  with_group(probation_2s_doubling_backoff, () => {
    _ = start_checked_leader()
    for name in ["b", "c"] { _ = start_checked(name, 2, "--check-grace 0s") }
    script = each(is_sick, hangs)
    for name in ["a", "b", "c"] { set_check(name, script) }
    wait(10s)
    expect headline() == "term 1: a leads" and log_of(1)[1..] == [unhealthy_line]
    expect workers_started("a") == 1 and workers_started("b") > 1
  })
}

test "a leader that passes while it waits for its turn stays, and a spell after that is a new one" {
  with_group(probation_2s_doubling_backoff, () => {
    _ = start_checked_leader()
    _ = start_copy("b", 2, 0)
    set_check("a", is_sick)
    wait(2s)
    lock = take_lock("g/")
    wait(300ms)
    has_relapsed = each(false, true)
    if has_relapsed {
      queue_checks("a", "+")
      wait(2s)
    } else {
      set_check("a", passes)
      wait(400ms)
      report("b", 10)
    }

    _ = take lock
    wait(1s)
    expect log_of(1)[1..3] == [unhealthy_line, recovered_line] and workers_started("a") == 1
    expect log_of(1)[3..].join("\n") == if has_relapsed { unhealthy_line } else { "" }
  })
}

test "an unhealthy leader that can't log carries on, and logs once it can" {
  with_group(probation_2s_doubling_backoff, () => {
    _ = start_checked_leader()
    lock = take_lock("g/log")
    set_check("a", is_sick)
    wait(2s)
    report("a", 20)
    wait(6s)
    expect saved_state().mark == 20 and standing("a") == "leader, failing its check"
    _ = take lock
    wait(2s)
    expect log_of(1)[1..] == [unhealthy_line]
  })
}

test "whatever fails as an unhealthy leader is replaced, a copy that never passed never leads" {
  set_time_limit(300s)
  with_group("--max-gap 5 --settle 0s --backoff 1s", () => {
    _ = start_checked_leader("--check-failures 1")
    set_check("b", is_sick)
    _ = start_checked("b", 2)
    _ = start_checked("c", 3)
    set_check("a", is_sick)
    simulate(() => wait(600ms))

    power_loss()
    _ = start_checked("b", 2)
    _ = start_checked("d", 4)
    wait(1s)
    expect headline().ends_with("d leads") and not promotions().contains("b")
  })
}

test "a leader that was kept gets one more check, after the usual pause" {
  with_group(probation_1h_backoff_1m, () => {
    start_shared_fault()
    has_recovered = each(true, false)
    if has_recovered { set_check("a", passes) }
    set_check("b", passes)
    wait(2s)
    expect standing("b") == "ready" and headline() == "term 1: a leads"
    wait(1500ms)
    expect checks_started("a") == 2 and Exec.signals.is_empty()

    wait(2s)
    if has_recovered {
      expect headline() == "term 1: a leads" and log_of(1)[2..] == [unhealthy_line, recovered_line]
      expect workers_started("a") == 1 and saved_state().crashes_of("a") == 0
    } else {
      expect headline() == "term 2: b leads" and log_of(2)[0].contains("after a failed its checks")
    }
  })
}

test "a check that started while no other copy was fit isn't the one more" {
  with_group(probation_1h_backoff_1m, () => {
    start_shared_fault()
    set_check("a", fails_slowly)
    queue_checks("b", each("", "+++++"))  // b may be fit for a while in the pause.
    wait(5s)
    set_check("b", passes)
    wait(8s)
    expect checks_started("a") == 4 and Exec.signals.is_empty()
    wait(3s)
    expect headline() == "term 2: b leads"
  })
}

test "the one more check counts even if the other copy is unfit for a while after its start" {
  with_group(probation_1h_backoff_1m, () => {
    start_shared_fault()
    set_check("a", fails_slowly)
    set_check("b", passes)
    wait(5s)
    set_check("b", is_sick)
    wait(each(1s, 3s))
    expect Exec.signals.is_empty()
    set_check("b", passes)
    wait(2500ms)
    expect headline() == "term 2: b leads"
  })
}

test "the operator needn't wait for a leader's one more check, but a favorite does" {
  with_group("--max-gap 5 --settle 300ms --probation 0s", () => {
    start_shared_fault()
    _ = start_copy("c", 0, 10)
    wait(1s)
    expect Exec.signals.is_empty() and run_command("step-down g").exit_code == 0
    wait(1500ms)
    expect headline() == "term 2: c leads" and saved_state().crashes_of("a") == 0
  })
}

test "a kept leader that couldn't log doesn't say that no other copy is fit once one is" {
  with_group(probation_1h_backoff_1m, () => {
    _ = start_copy("a", 1, 10, "--check check-a --check-every 6s --check-failures 1")
    wait(2s)
    lock = take_lock("g/log")
    set_check("a", is_sick)
    wait(5s)
    _ = start_copy("b", 2, 10)
    wait(2s)
    _ = take lock
    wait(1s)
    expect standing("a") == "leader, failing its check" and log_of(1).size == 1
  })
}
