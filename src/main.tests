// These tests run the real main on a simulated machine. The scripts in test/ use real processes.
import exec { Script }
import io
import server/scenarios {
  CommandResult, HostProcess, read_file, run_command, start_command, wait, write_file,
}
import ./second_names { SecondName }
import ./scenes/helpers {
  by_hand, delete_by_hand, headline, idle_worker, is_sick, keep_reporting, log_of,
  probation_10s_settle_1s, probation_2s, probation_2s_doubling_backoff, promotions, refusal, report,
  restore, saved_state, set_check, standing, start_checked, start_copy, start_three, state_file,
  status, stop_copy, stubborn_worker, take_lock, workers_started,
}

// The simulated standard error always has room. test/stalled_errors.sh fills a real one.
data RoomyStream {}

RoomyStream is ErrorStream {
  fn offer(self, bytes: [u8]) { _ = Stderr.write(bytes) }
}

with scenarios

// Runs a scene on a machine that has a group in the folder g.
pub fn with_group(settings: Str, scene: fn()) {
  with ErrorStream = RoomyStream {} {
    scenarios.run(main, autostart: false, () => {
      expect run_command("init g {settings}") == CommandResult {}
      Exec.only_scripts = true
      Exec.register("worker", idle_worker)
      Exec.register("sh", Script {})
      scene()
    })
  }
}

test "a state.json that's behind the log is refused, and gives out no term" {
  with_group(probation_2s, () => {
    a = start_copy("a", 1, 10)
    b = start_copy("b", 2, 10)
    wait(2s)
    yesterday = state_file()
    _ = start_copy("c", 3, 10)
    a.signal(:term)
    wait(2s)
    expect headline() == "term 2: b leads"
    log = read_file("g/log")

    write_file("g/state.json", yesterday)
    problem = "state.json is out of date: it has term 1, but the log has reached term 2"
    for command in ["status g", "step-down g", "promote g c", "promote g b --force"] {
      expect run_command(command) == refusal(problem)
    }

    report("b", 12)
    wait(5s)
    expect saved_state().mark == 12
    expect b.stderr().ends_with("standby b: leads\nstandby b: {problem}\n")
    b.signal(:term)
    expect b.wait_for_exit(1s) == 0
    _ = start_copy("a", 1, 10)
    wait(5s)
    expect promotions() == "a1 b2" and read_file("g/log") == log

    write_file("g/state.json", state_file().replace(`"term": 1`, `"term": 2`))
    wait(2s)
    expect promotions() == "a1 b2 a3"
  })
}

test "whichever earlier term's state is restored, nobody is promoted and no worker is stopped" {
  set_time_limit(300s)
  with_group(probation_2s, () => {
    Exec.register("sh", Script { steps: [:sleep(300ms)] })
    _ = start_copy("a", 1, 10)
    b = start_copy("b", 2, 10)
    var backups = List<Text>()
    while headline() != "term 2: b leads" {
      if headline() == "term 1: a leads" {
        backups.push_unique(state_file())
        _ = run_command("step-down g")
      }

      if saved_state().term < 2 { backups.push_unique(state_file()) }
      keep_reporting(["a"], 10, 100ms)
    }

    // The seat was vacant, then a was promoted, led, was asked to step down and did so.
    expect backups.size >= 5
    write_file("g/state.json", backups[each(0..backups.size)])
    signals = Exec.signals.size
    wait(4s)  // a's probation ends meanwhile.
    expect Exec.signals.size == signals

    started = Exec.calls.size
    b.signal(:term)
    _ = run_command("promote g a --force")
    wait(3s)
    expect promotions() == "a1 b2" and Exec.calls.size == started
  })
}

test "under a state.json that's behind the log, an unhealthy leader stays and logs no old term" {
  with_group(probation_2s_doubling_backoff, () => {
    _ = start_checked("a", 1)
    _ = start_copy("b", 2, each(0, 10))
    yesterday = state_file()
    wait(2s)
    log = read_file("g/log")
    write_file("g/state.json", yesterday)
    set_check("a", is_sick)
    wait(3s)
    expect Exec.signals.is_empty() and read_file("g/log") == log
  })
}

test "standbys that started after a backup of the present term are back once it's restored" {
  with_group(probation_10s_settle_1s, () => {
    a = start_copy("a", 1, 10)
    stop_copy(start_copy("c", 3, 10))
    wait(2s)
    backup = state_file()
    _ = start_copy("b", 2, 10)
    _ = start_copy("c", 3, 10)
    wait(1s)
    started = Exec.calls.size

    restore(backup)
    wait(2s)
    expect headline() == "term 1: a leads" and standing("b") == "ready" and standing("c") == "ready"
    expect Exec.calls.size == started

    stop_copy(a)
    wait(2s)
    expect headline() == "term 2: b leads"
    expect log_of(2)[2] == "passed over c (rank 3, position 10): as caught up, but has a worse rank"
  })
}

// Each copy's row in the status report, without its count of crashes.
fn rows() -> List<Text> {
  status().lines()[4..].map(row => {
    words = row.words().list()
    (words[..3] + words[4..]).join(" ")
  })
}

// Takes term 1 through this many steps, and returns each state that was saved on the way. Nobody is
// elected after a, since the seat stays open for an hour.
fn live_through_a_term(steps: Int) -> List<Text> {
  Exec.register("sh", Script { steps: [:sleep(500ms)] })
  Exec.register("worker", stubborn_worker, ["c"])
  _ = start_copy("a", 1, 10)
  while saved_state().term == 0 { wait(100ms) }
  expect run_command(
    "init g {probation_10s_settle_1s.replace("--settle 1s", "--settle 1h")}"
  ).exit_code == 0

  var backups = [state_file()] + List<Text>()
  var copies = Map<Text, HostProcess>()
  for step in 0..steps {
    match step {
      0 => wait(1s)  // a comes to lead.
      1 => copies["b"] = start_copy("b", 5, 10)
      2 => stop_copy(copies["b"])
      3 => _ = start_copy("b", 2, 10)
      4 => copies["c"] = start_copy("c", 3, 10)
      5 => copies["c"].signal(:term)  // This stop takes ten seconds.
      else => expect run_command("step-down g").exit_code == 0
    }

    keep_reporting(["a"], 10, 500ms)
    backups.push_unique(state_file())
  }

  backups
}

test "whichever state of the present term is restored, the running copies stand as they did" {
  set_time_limit(300s)
  with_group(probation_10s_settle_1s, () => {
    backups = live_through_a_term(each(4..8))
    (standings, started, signals) = (rows(), Exec.calls.size, Exec.signals.size)
    restore(backups[each(0..backups.size)])
    wait(2s)
    expect rows() == standings and Exec.calls.size == started and Exec.signals.size == signals
  })
}

test "whenever a restore comes in a failover, the most caught-up standby wins" {
  set_time_limit(300s)
  with_group(probation_10s_settle_1s, () => {
    a = start_copy("a", 1, 10)
    _ = start_copy("c", 3, 9)
    wait(2s)
    backup = state_file()
    wait(each(0ms, 125ms))  // Either of the standbys may be the first to take a turn.
    _ = start_copy("b", 2, 10)
    stop_copy(a)

    wait(each(0s, 500ms, 900ms))
    lock = take_lock("g/")
    write_file("g/state.json", backup)
    wait(each(0s, 700ms))
    _ = take lock
    wait(3s)
    expect promotions() == "a1 b2"
  })
}

fn add_name(how: SecondName, target: Str, name: Str) { by_hand(() => how.make(target, name)) }

// The names that have a row in the status report, as in "a b".
fn listed() -> Text {
  status().lines()[4..].map(row => copy row.cut(' ').0).join(" ")
}

test "a link to the leader's folder doesn't keep it from being succeeded" {
  with_group(probation_10s_settle_1s, () => {
    _ = start_three(100, 100)
    add_name(:link, "a", "primary")
    expect run_command("step-down g").exit_code == 0
    wait(2s)
    expect headline() == "term 2: b leads" and listed() == "a b c"
    expect log_of(2)[0].contains("after a stepped down on request")
    expect read_file("g/log") is some(log) and not log.contains("primary")
  })
}

test "a link to a standby's folder, or a snapshot of it, holds up no failover" {
  with_group(probation_10s_settle_1s, () => {
    [a, _, _] = start_three(100, 100)
    add_name(each(SecondName.all), "b", "replica")
    stop_copy(a)
    wait(2s)
    expect headline() == "term 2: b leads"
    expect log_of(2)[2..]
      == ["passed over c (rank 3, position 100): as caught up, but has a worse rank"]
  })
}

test "a copy whose own folder is a link takes over" {
  with_group(probation_10s_settle_1s, () => {
    a = start_copy("a", 1, 10)
    wait(2s)
    by_hand(() => io.make_folders("g/copies/disk2"))
    add_name(:link, "disk2", "b")
    _ = start_command("run g b --rank 2 --promote b -- worker b")
    wait(100ms)
    report("disk2", 10)
    stop_copy(a)
    wait(2s)
    expect headline() == "term 2: b leads" and listed() == "a b"
  })
}

test "beside a link, an election still waits for a copy that a restored state lacks" {
  with_group(probation_10s_settle_1s, () => {
    a = start_copy("a", 1, 10)
    _ = start_copy("c", 3, 9)
    wait(2s)
    backup = state_file()
    _ = start_copy("b", 2, 10)
    add_name(:link, "c", "replica")
    restore(backup)
    stop_copy(a)
    wait(2s)
    expect headline() == "term 2: b leads" and workers_started("b") == 1
    expect log_of(2)[2..] == ["passed over c (rank 3, position 9): less caught up"]
  })
}

// Whose name a link or a snapshot is given. A retired copy is running in the backup.
type Namesake = nobody | retired_copy | restored_copy

test "whatever other name a copy's folder has, the best standby takes over as soon as ever" {
  set_time_limit(300s)
  with_group(probation_10s_settle_1s, () => {
    a = start_copy("a", 1, 10)
    _ = start_copy("b", 2, 10)
    _ = start_copy("c", 3, 9)
    wait(2s)
    namesake = each(Namesake.all)
    var backup = ""
    if namesake is not :nobody {
      retired = start_copy("x", 0, 10)
      backup = state_file()
      stop_copy(retired)
      delete_by_hand("g/copies/x")
    }

    add_name(each(SecondName.all), each("a", "b", "c"), "x")
    if namesake is :restored_copy { restore(backup) }
    if each(false, true) { stop_copy(a) } else { expect run_command("step-down g").exit_code == 0 }
    wait(2s)
    expect promotions() == "a1 b2"
    if namesake is :nobody {
      expect listed() == "a b c" and log_of(2).size == 3
    } else {
      expect standing("x") == "not running"
    }
  })
}

test "a second name holds up no failover while its copy is stopping, or is back with another rank" {
  with_group(probation_10s_settle_1s, () => {
    is_stubborn = each(false, true)
    if is_stubborn { Exec.register("worker", stubborn_worker, ["c"]) }
    [a, _, c] = start_three(100, 100)
    add_name(each(SecondName.all), "c", "spare")
    c.signal(:term)
    wait(100ms)
    if not is_stubborn { _ = start_copy("c", 4, 100) }
    stop_copy(a)
    wait(2s)
    expect promotions() == "a1 b2"
  })
}

test "a leader whose folder is replaced by another copy's is succeeded" {
  with_group(probation_10s_settle_1s, () => {
    [a, _, _] = start_three(100, 100)
    a.signal(:kill)
    delete_by_hand("g/copies/a")
    add_name(each(SecondName.all), each("b", "c"), "a")
    wait(2s)
    expect promotions() == "a1 b2" and standing("a") == "not running"
  })
}
