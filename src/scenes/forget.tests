// Taking a retired copy out of the group.
import exec { Script }
import io
import server/scenarios {
  HostProcess, check_concurrent, power_loss, read_file, run_command, start_command, wait,
  write_file,
}
import ../main { with_group }
import ../messages
import ./helpers {
  by_hand, delete_by_hand, forget, headline, log_of, probation_1h_backoff_1m, promotions, refusal,
  report, saved_state, standing, start_copy, start_three, state_file, status, stop_copy,
  stubborn_worker, take_lock, workers_started,
}

with scenarios
with messages

// Leaves a leading in term 1, b ready and c stopped, and returns a's wrapper.
fn start_with_retired_copy() -> HostProcess {
  a = start_copy("a", 1, 10)
  _ = start_copy("b", 2, 10)
  stop_copy(start_copy("c", 3, 10))
  wait(1s)
  expect headline() == "term 1: a leads" and standing("b") == "ready"
  a
}

// The names in copies/, as in "a b".
fn folders() -> Text { by_hand(() => io.list_names("g/copies").join(" ")) }

test "a forgotten copy has no folder, row or reason, and the others carry on" {
  with_group(probation_1h_backoff_1m, () => {
    a = start_with_retired_copy()
    write_file("g/copies/c/cache/old", "data")
    earlier = log_of(1)
    forget("c")
    expect log_of(1) == earlier + ["the operator forgot c"] and folders() == "a b"
    expect status().lines()[4..].map(row => copy row[..1]) == ["a", "b"]
    wait(2s)
    expect workers_started("a") == 1 and workers_started("b") == 1

    stop_copy(a)
    wait(2s)
    expect headline() == "term 2: b leads"
    expect log_of(2)[1..] == ["passed over a (rank 1): not running"]
  })
}

test "a forget that's refused changes nothing" {
  with_group(probation_1h_backoff_1m, () => {
    _ = start_with_retired_copy()
    forget("c")
    expect run_command("run g d --promote true -- absent").exit_code == 1
    earlier = (read_file("g/log"), status(), state_file())
    expect run_command("forget g a") == refusal("a is still running")
    expect run_command("forget g b") == refusal("b is still running")
    expect run_command("forget g c") == refusal("there's no copy named c")
    expect run_command("forget g d") == refusal("there's no copy named d")
    expect run_command("forget g ../b").exit_code == 2
    expect run_command("forget g b --force").exit_code == 2
    expect run_command("forget h b") == run_command("status h")
    expect (read_file("g/log"), status(), state_file()) == earlier and folders() == "a b d"
  })
}

test "a copy is still running between workers, and comes back new once it's forgotten" {
  with_group(probation_1h_backoff_1m, () => {
    _ = start_copy("a", 1, 10)
    Exec.register_once("worker", Script { steps: [:sleep(1s)], code: 3 })
    c = start_copy("c", 3, 10)
    wait(1s)
    expect standing("c") == "not running"
    expect run_command("forget g c") == refusal("c is still running")
    wait(1s)
    stop_copy(c)
    expect workers_started("c") == 2 and status().ends_with("1  not running\n")

    forget("c")
    _ = start_copy("c", 5, 10)
    expect status().ends_with("c        5        10        0  ready\n")
  })
}

test "the last leader can be forgotten without its folder, and how it left is still told" {
  with_group(probation_1h_backoff_1m, () => {
    a = start_copy("a", 1, 10)
    wait(2s)
    stop_copy(a)
    delete_by_hand(if each(true, false) { "g/copies/a" } else { "g/copies" })
    forget("a")
    expect status() == "term 1: nobody leads since a was stopped\nmark 10, allowed gap 5\n"
    _ = start_copy("b", 2, 10)
    wait(2s)
    expect log_of(2) == ["chose b (rank 2, position 10) after a was stopped; the mark is 10"]
  })
}

test "a leader that's being stopped for its deleted folder is still running" {
  with_group(probation_1h_backoff_1m, () => {
    Exec.register("worker", stubborn_worker, ["a"])
    a = start_with_retired_copy()
    delete_by_hand("g/copies/a")
    wait(1s)
    log = read_file("g/log")
    expect run_command("forget g a") == refusal("a is still running")
    expect read_file("g/log") == log

    forget("c")  // The leader's lock says nothing about any other copy.
    expect a.wait_for_exit(15s) == 1
    forget("a")
  })
}

test "a request to step down doesn't count against a new copy of that name" {
  with_group("--max-gap 10", () => {
    [a, _, _] = start_three(100, 100)
    expect run_command("step-down g").exit_code == 0
    stop_copy(a)
    forget("a")
    _ = start_copy("a", 1, 100)
    wait(3s)
    expect promotions() == "a1 a2"
  })
}

test "nothing is forgotten under a state.json that's behind the log, or if the log is locked" {
  with_group(probation_1h_backoff_1m, () => {
    _ = start_with_retired_copy()
    log = read_file("g/log")
    if each(false, true) {
      write_file("g/state.json", state_file().replace(`"term": 1`, `"term": 0`))
      expect run_command("forget g c")
        == refusal("state.json is out of date: it has term 0, but the log has reached term 1")
    } else {
      _lock = take_lock("g/log")
      expect run_command("forget g c").exit_code == 1
    }

    expect read_file("g/log") == log and folders() == "a b c" and saved_state().members.has("c")
  })
}

test "whatever fails as a vanished leader is forgotten, its last report counts and a retry works" {
  set_time_limit(300s)
  with_group(probation_1h_backoff_1m, () => {
    a = start_copy("a", 1, 10)
    wait(1500ms)
    a.signal(:kill)
    wait(100ms)
    report("a", 50)
    first = simulate(() => run_command("forget g a"))
    power_loss()
    if saved_state().members.has("a") {
      expect first.exit_code != 0
      forget("a")
    }

    expect status() == "term 1: nobody leads since a vanished\nmark 50, allowed gap 5\n"
    expect log_of(1).has("the operator forgot a") and not folders().words().has("a")
    if first.exit_code == 0 { expect folders() == "" }
  })
}

test "two operators who forget at once act as if one came after the other" {
  with_group(probation_1h_backoff_1m, () => {
    for name in ["a", "b"] { stop_copy(start_copy(name, 1, 10)) }
    check_concurrent("forget g a", each("forget g a", "forget g b"), reads: ["status g"], busy: [
      "a frozen process",
    ])
  })
}

test "forgetting a copy between an election and its line in the log doesn't fail that promotion" {
  with_group(probation_1h_backoff_1m, () => {
    stop_copy(start_copy("c", 3, 10))
    lock = take_lock("g/leader.lock", is_shared: true)

    Exec.register("sh", Script { steps: [:sleep(5s)] })
    a = start_copy("a", 1, 10)
    wait(1s)
    expect headline() == "term 1: a is being promoted"
    command = start_command("forget g c")
    wait(500ms)
    _ = take lock
    expect command.wait_for_exit(1s) == 0
    wait(6s)
    expect headline() == "term 1: a leads" and not a.stderr().contains("failed")
    expect log_of(1)[1..] == ["passed over c (rank 3): not running", "the operator forgot c"]
  })
}

test "forget gives up on a winner that's frozen before it has logged its election" {
  with_group(probation_1h_backoff_1m, () => {
    stop_copy(start_copy("c", 3, 10))
    _lock = take_lock("g/log")
    a = start_copy("a", 1, 10)
    wait(1s)
    a.signal(:stop)
    expect run_command("forget g c")
      == refusal("a promotion is under way that isn't in the log; try again once it ends")
    expect folders() == "a c" and standing("c") == "not running"
  })
}
