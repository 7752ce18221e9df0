// Two copies are never active at once.
import exec { Script }
import io
import server/scenarios { read_file, remove_file, run_command, wait, write_file }
import ../main { with_group }
import ../messages
import ./helpers {
  by_hand, headline, is_sick, probation_10s_settle_1s, probation_2s, probation_2s_doubling_backoff,
  promotions, refusal, set_check, standing, start_checked, start_checked_leader, start_copy,
  start_three, start_two, status, stubborn_worker, take_lock,
}

with scenarios
with messages

test "the seat stays empty until a stubborn leader's worker has been killed" {
  with_group("--max-gap 10", () => {
    Exec.register("worker", stubborn_worker, ["a"])
    [a, _, _] = start_three(100, 100)
    a.signal(:term)
    wait(9s)
    expect promotions() == "a1" and standing("a") == "leader, stopping"
    wait(4s)
    expect promotions() == "a1 b2"
  })
}

test "nobody succeeds an unhealthy leader until its stubborn worker has been killed" {
  with_group(probation_2s_doubling_backoff, () => {
    Exec.register("worker", stubborn_worker, ["a"])
    _ = start_checked_leader()
    _ = start_checked("b", 2)
    set_check("a", is_sick)
    wait(10s)
    expect promotions() == "a1" and standing("a") == "leader, stopping"
    wait(2s)
    expect promotions() == "a1 b2"
  })
}

test "the seat stays taken while a leader's worker is slow to die of its kill" {
  with_group("--max-gap 10", () => {
    Exec.register("worker", Script { steps: [:sleep(30s)] }, ["a"])
    [a, _, _] = start_three(100, 100)

    // SIGTERM, SIGCONT and SIGKILL have no effect.
    for _ in 0..3 { Exec.signal.answer_next(:done) }
    a.signal(:term)
    wait(25s)
    expect promotions() == "a1" and standing("a") == "leader, stopping"
    wait(5s)
    expect promotions() == "a1 b2" and a.exit_code() == 0
  })
}

test "a promotion command is killed before its worker is stopped" {
  with_group("--max-gap 10", () => {
    Exec.register("worker", stubborn_worker)
    Exec.register("sh", Script { steps: [:sleep(5s), :stderr("made active\n")] })
    a = start_copy("a", 1, 100)
    wait(3s)
    expect headline() == "term 1: a is being promoted"

    is_stopped = each(false, true)
    if is_stopped { a.signal(:term) }
    wait(9s)
    expect a.stderr().contains("made active") == not is_stopped
  })
}

test "nobody is promoted while anyone else has any lock on leader.lock" {
  with_group("--max-gap 10", () => {
    is_shared = each(false, true)
    _lock = take_lock("g/leader.lock", is_shared)

    _ = start_copy("a", 1, 100)
    wait(10s)
    expect promotions() == ""
    expect status().contains("leader.lock is still held") == not is_shared
  })
}

test "a leader whose lock file is removed stops its worker, and the terms carry on afterward" {
  with_group("--max-gap 10", () => {
    a = start_copy("a", 1, 100)
    wait(3s)
    lock: Path = each("g/leader.lock", "g/copies/a/presence.lock")
    by_hand(() => io.remove(lock))
    expect a.wait_for_exit(1s) == 1 and Exec.signals.has(:term)
    expect a.stderr().contains("a lock file was removed or replaced")

    write_file("g/leader.lock", "")
    expect run_command("init g --max-gap 10").exit_code == 0
    _ = start_copy("b", 1, 100)
    wait(3s)
    expect promotions() == "a1 b2"
  })
}

test "a wrapper doesn't make a new leader.lock, which a second leader could lock" {
  with_group("--max-gap 10", () => {
    remove_file("g/leader.lock")
    a = start_copy("a", 1, 100)
    expect a.wait_for_exit(1s) == 1 and Exec.calls.is_empty()
    expect read_file("g/leader.lock") is none
  })
}

test "init doesn't make a lost leader.lock again, but the operator can" {
  with_group(probation_2s, () => {
    Exec.register("worker", stubborn_worker, ["a"])
    a = start_copy("a", 1, 10)
    wait(2s)
    remove_file("g/leader.lock")
    remove_file("g/copies/a/presence.lock")
    saved = read_file("g/state.json")
    expect run_command("init g --max-gap 9")
      == refusal("leader.lock is missing; create it by hand once every worker has stopped")
    expect read_file("g/leader.lock") is none and read_file("g/state.json") == saved

    _ = start_copy("b", 2, 10)
    expect a.wait_for_exit(15s) == 1 and promotions() == "a1"

    write_file("g/leader.lock", "")
    _ = start_copy("b", 2, 10)
    wait(2s)
    expect status().starts_with("term 2: b leads\nmark 10, allowed gap 5\n")
  })
}

test "whichever locks are removed and whatever is run, nobody succeeds a worker that still lives" {
  set_time_limit(300s)
  with_group(probation_2s, () => {
    Exec.register("worker", stubborn_worker, ["a"])
    _ = start_copy("a", 1, 10)
    _ = start_copy("b", 2, 10)
    wait(1s)
    for lock in ["leader.lock", "copies/a/presence.lock"] {
      if each(false, true) { remove_file("g/{lock}") }
    }

    _ = run_command(each("init g {probation_2s}", "status g", "step-down g", "promote g b --force"))
    _ = start_copy("c", 3, 10)
    wait(4s)  // a's worker has ten seconds to stop.
    expect promotions() == "a1"
  })
}

test "a frozen leader keeps its seat, can't be forced, and carries on once it's resumed" {
  with_group(probation_10s_settle_1s, () => {
    [a, _] = start_two()
    log = read_file("g/log")
    turn = take_lock("g/")  // So it isn't frozen with the folder locked.
    a.signal(:stop)
    _ = take turn
    wait(7s)
    expect standing("a") == "leader, not responding" and standing("b") == "ready"
    expect run_command("promote g a --force")
      == refusal("can't lower the mark for a: not responding")

    a.signal(:cont)
    wait(1s)
    expect headline() == "term 1: a leads" and standing("a") == "leader"
    expect read_file("g/log") == log
  })
}
