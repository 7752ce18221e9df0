// A state.json that's put back from an earlier term, or from the present one.
import exec { Script }
import server/scenarios { HostProcess, read_file, run_command, wait, write_file }
import ../main { with_group }
import ../messages
import ./helpers {
  forget, headline, is_sick, keep_reporting, log_of, probation_10s_settle_1s, probation_2s,
  probation_2s_doubling_backoff, promotions, refusal, report, restore, saved_state, set_check,
  standing, start_checked, start_copy, start_two, state_file, status, stop_copy, stubborn_worker,
  take_lock,
}

with scenarios
with messages

// Each copy's row in the status report, without its count of crashes.
fn rows() -> List<Text> {
  status().lines()[4..].map(row => {
    words = row.words().list()
    (words[..3] + words[4..]).join(" ")
  })
}

// Takes term 1 through this many steps, and returns each state that was saved on the way. Nobody is
// elected after a, since the seat stays open for an hour.
fn live_through_a_term(steps: Int) -> List<Text> {
  Exec.register("sh", Script { steps: [:sleep(500ms)] })
  Exec.register("worker", stubborn_worker, ["c"])
  _ = start_copy("a", 1, 10)
  while saved_state().term == 0 { wait(100ms) }
  expect run_command(
    "init g {probation_10s_settle_1s.replace("--settle 1s", "--settle 1h")}"
  ).exit_code == 0

  var backups = [state_file()] + List<Text>()
  var copies = Map<Text, HostProcess>()
  for step in 0..steps {
    match step {
      0 => wait(1s)  // a comes to lead.
      1 => copies["b"] = start_copy("b", 5, 10)
      2 => stop_copy(copies["b"])
      3 => _ = start_copy("b", 2, 10)
      4 => copies["c"] = start_copy("c", 3, 10)
      5 => copies["c"].signal(:term)  // This stop takes ten seconds.
      else => expect run_command("step-down g").exit_code == 0
    }

    keep_reporting(["a"], 10, 500ms)
    backups.push_unique(state_file())
  }

  backups
}

test "a state.json that's behind the log is refused, and gives out no term" {
  with_group(probation_2s, () => {
    a = start_copy("a", 1, 10)
    b = start_copy("b", 2, 10)
    wait(2s)
    yesterday = state_file()
    _ = start_copy("c", 3, 10)
    a.signal(:term)
    wait(2s)
    expect headline() == "term 2: b leads"
    log = read_file("g/log")

    write_file("g/state.json", yesterday)
    problem = "state.json is out of date: it has term 1, but the log has reached term 2"
    for command in ["status g", "step-down g", "promote g c", "promote g b --force"] {
      expect run_command(command) == refusal(problem)
    }

    report("b", 12)
    wait(5s)
    expect saved_state().mark == 12
    expect b.stderr().ends_with("standby b: leads\nstandby b: {problem}\n")
    b.signal(:term)
    expect b.wait_for_exit(1s) == 0
    _ = start_copy("a", 1, 10)
    wait(5s)
    expect promotions() == "a1 b2" and read_file("g/log") == log

    write_file("g/state.json", state_file().replace(`"term": 1`, `"term": 2`))
    wait(2s)
    expect promotions() == "a1 b2 a3"
  })
}

test "whichever earlier term's state is restored, nobody is promoted and no worker is stopped" {
  set_time_limit(300s)
  with_group(probation_2s, () => {
    Exec.register("sh", Script { steps: [:sleep(300ms)] })
    _ = start_copy("a", 1, 10)
    b = start_copy("b", 2, 10)
    var backups = List<Text>()
    while headline() != "term 2: b leads" {
      if headline() == "term 1: a leads" {
        backups.push_unique(state_file())
        _ = run_command("step-down g")
      }

      if saved_state().term < 2 { backups.push_unique(state_file()) }
      keep_reporting(["a"], 10, 100ms)
    }

    // The seat was vacant, then a was promoted, led, was asked to step down and did so.
    expect backups.size >= 5
    write_file("g/state.json", backups[each(0..backups.size)])
    signals = Exec.signals.size
    wait(4s)  // a's probation ends meanwhile.
    expect Exec.signals.size == signals

    started = Exec.calls.size
    b.signal(:term)
    _ = run_command("promote g a --force")
    wait(3s)
    expect promotions() == "a1 b2" and Exec.calls.size == started
  })
}

test "under a state.json that's behind the log, an unhealthy leader stays and logs no old term" {
  with_group(probation_2s_doubling_backoff, () => {
    _ = start_checked("a", 1)
    _ = start_copy("b", 2, each(0, 10))
    yesterday = state_file()
    wait(2s)
    log = read_file("g/log")
    write_file("g/state.json", yesterday)
    set_check("a", is_sick)
    wait(3s)
    expect Exec.signals.is_empty() and read_file("g/log") == log
  })
}

test "standbys that started after a backup of the present term are back once it's restored" {
  with_group(probation_10s_settle_1s, () => {
    a = start_copy("a", 1, 10)
    stop_copy(start_copy("c", 3, 10))
    wait(2s)
    backup = state_file()
    _ = start_copy("b", 2, 10)
    _ = start_copy("c", 3, 10)
    wait(1s)
    started = Exec.calls.size

    restore(backup)
    wait(2s)
    expect headline() == "term 1: a leads" and standing("b") == "ready" and standing("c") == "ready"
    expect Exec.calls.size == started

    stop_copy(a)
    wait(2s)
    expect headline() == "term 2: b leads"
    expect log_of(2)[2] == "passed over c (rank 3, position 10): as caught up, but has a worse rank"
  })
}

test "whichever state of the present term is restored, the running copies stand as they did" {
  set_time_limit(300s)
  with_group(probation_10s_settle_1s, () => {
    backups = live_through_a_term(each(4..8))
    (standings, started, signals) = (rows(), Exec.calls.size, Exec.signals.size)
    restore(backups[each(0..backups.size)])
    wait(2s)
    expect rows() == standings and Exec.calls.size == started and Exec.signals.size == signals
  })
}

test "whenever a restore comes in a failover, the most caught-up standby wins" {
  set_time_limit(300s)
  with_group(probation_10s_settle_1s, () => {
    a = start_copy("a", 1, 10)
    _ = start_copy("c", 3, 9)
    wait(2s)
    backup = state_file()
    wait(each(0ms, 125ms))  // Either of the standbys may be the first to take a turn.
    _ = start_copy("b", 2, 10)
    stop_copy(a)

    wait(each(0s, 500ms, 900ms))
    lock = take_lock("g/")
    write_file("g/state.json", backup)
    wait(each(0s, 700ms))
    _ = take lock
    wait(3s)
    expect promotions() == "a1 b2"
  })
}

test "a forgotten copy comes back with a restored state, and can be forgotten again" {
  with_group(probation_10s_settle_1s, () => {
    [_, b] = start_two()
    stop_copy(b)
    backup = state_file()
    forget("b")
    restore(backup)
    expect standing("b") == "not running"

    forget("b")
    expect standing("b") == "unknown" and headline() == "term 1: a leads"
    expect log_of(1).count(line => line == "the operator forgot b") == 2
  })
}
