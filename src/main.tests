// These tests run the real main on a simulated machine. The scripts in test/ use real processes.
import exec { Script }
import io
import server/scenarios {
  CommandResult, HostProcess, check_concurrent, power_loss, read_file, run_command, start_command,
  wait, write_file,
}
import ./second_names { SecondName }
import ./scenes/helpers {
  by_hand, checks_started, delete_by_hand, hangs, headline, idle_worker, is_sick, keep_reporting,
  log_of, passes, probation_10s_settle_1s, probation_1h_backoff_1m, probation_2s,
  probation_2s_doubling_backoff, promotions, queue_checks, ready_but_suspect, refusal, report,
  restore, saved_state, set_check, standing, start_checked, start_checked_leader, start_copy,
  start_three, state_file, status, stop_copy, stubborn_worker, take_lock, workers_started,
}

// The simulated standard error always has room. test/stalled_errors.sh fills a real one.
data RoomyStream {}

RoomyStream is ErrorStream {
  fn offer(self, bytes: [u8]) { _ = Stderr.write(bytes) }
}

with scenarios

// Runs a scene on a machine that has a group in the folder g.
pub fn with_group(settings: Str, scene: fn()) {
  with ErrorStream = RoomyStream {} {
    scenarios.run(main, autostart: false, () => {
      expect run_command("init g {settings}") == CommandResult {}
      Exec.only_scripts = true
      Exec.register("worker", idle_worker)
      Exec.register("sh", Script {})
      scene()
    })
  }
}

test "a state.json that's behind the log is refused, and gives out no term" {
  with_group(probation_2s, () => {
    a = start_copy("a", 1, 10)
    b = start_copy("b", 2, 10)
    wait(2s)
    yesterday = state_file()
    _ = start_copy("c", 3, 10)
    a.signal(:term)
    wait(2s)
    expect headline() == "term 2: b leads"
    log = read_file("g/log")

    write_file("g/state.json", yesterday)
    problem = "state.json is out of date: it has term 1, but the log has reached term 2"
    for command in ["status g", "step-down g", "promote g c", "promote g b --force"] {
      expect run_command(command) == refusal(problem)
    }

    report("b", 12)
    wait(5s)
    expect saved_state().mark == 12
    expect b.stderr().ends_with("standby b: leads\nstandby b: {problem}\n")
    b.signal(:term)
    expect b.wait_for_exit(1s) == 0
    _ = start_copy("a", 1, 10)
    wait(5s)
    expect promotions() == "a1 b2" and read_file("g/log") == log

    write_file("g/state.json", state_file().replace(`"term": 1`, `"term": 2`))
    wait(2s)
    expect promotions() == "a1 b2 a3"
  })
}

test "whichever earlier term's state is restored, nobody is promoted and no worker is stopped" {
  set_time_limit(300s)
  with_group(probation_2s, () => {
    Exec.register("sh", Script { steps: [:sleep(300ms)] })
    _ = start_copy("a", 1, 10)
    b = start_copy("b", 2, 10)
    var backups = List<Text>()
    while headline() != "term 2: b leads" {
      if headline() == "term 1: a leads" {
        backups.push_unique(state_file())
        _ = run_command("step-down g")
      }

      if saved_state().term < 2 { backups.push_unique(state_file()) }
      keep_reporting(["a"], 10, 100ms)
    }

    // The seat was vacant, then a was promoted, led, was asked to step down and did so.
    expect backups.size >= 5
    write_file("g/state.json", backups[each(0..backups.size)])
    signals = Exec.signals.size
    wait(4s)  // a's probation ends meanwhile.
    expect Exec.signals.size == signals

    started = Exec.calls.size
    b.signal(:term)
    _ = run_command("promote g a --force")
    wait(3s)
    expect promotions() == "a1 b2" and Exec.calls.size == started
  })
}

const unhealthy_line = "a is unhealthy, but no other copy is fit to lead"
const recovered_line = "a is healthy again"

test "a leader whose checks time out is replaced, and comes back after its probation" {
  with_group(probation_2s_doubling_backoff, () => {
    _ = start_checked_leader()
    _ = start_checked("b", 2)
    for _ in 0..3 { Exec.register_once("sh", hangs, ["check-a"]) }
    wait(3s)
    expect standing("a") == "leader, failing its check"
    keep_reporting(["a"], 10, 2s)
    expect log_of(2)[0] == "chose b (rank 2, position 10) after a failed its checks; the mark is 10"
    expect workers_started("a") == 2 and saved_state().crashes_of("a") == 1
    keep_reporting(["a"], 10, 4s)
    expect headline() == "term 3: a leads" and log_of(1).size == 1
  })
}

test "a leader that never fails three checks in a row stays" {
  with_group(probation_2s_doubling_backoff, () => {
    _ = start_checked_leader()
    _ = start_checked("b", 2)
    log = read_file("g/log")
    queue_checks("a", "--+--")
    wait(5s)
    expect headline() == "term 1: a leads" and read_file("g/log") == log
    expect workers_started("a") == 1 and saved_state().crashes_of("a") == 0
  })
}

test "an unhealthy leader stays until another copy is fit, and each spell is logged once" {
  with_group(probation_2s_doubling_backoff, () => {
    _ = start_checked_leader()
    report("a", 20)
    _ = start_checked("b", 2)
    set_check("a", is_sick)
    wait(3s)
    expect workers_started("a") == 1 and standing("a") == "leader, failing its check"
    expect log_of(1)[1..] == [unhealthy_line]

    set_check("a", passes)
    wait(1s)
    expect log_of(1)[1..] == [unhealthy_line, recovered_line] and standing("a") == "leader"

    set_check("a", is_sick)
    wait(2s)
    report("b", 20)
    wait(2s)
    expect log_of(1)[1..] == [unhealthy_line, recovered_line, unhealthy_line]
    expect headline() == "term 2: b leads" and log_of(2)[0].contains("after a failed its checks")
  })
}

test "a copy with no check takes over from an unhealthy leader, however that was chosen" {
  with_group(probation_2s_doubling_backoff, () => {
    set_check("b", is_sick)
    _ = start_checked("a", 1)
    expect run_command(each("status g", "promote g a", "promote g a --force")).exit_code == 0
    _ = start_copy("b", 2, 10)
    wait(2s)
    expect standing("b") == "ready"
    set_check("a", is_sick)
    wait(3s)
    expect promotions() == "a1 b2" and checks_started("b") == 0
  })
}

test "a suspect favorite takes over from an unhealthy leader, but not from one with fewer failures" {
  with_group(probation_2s, () => {
    Exec.register_once("sh", is_sick, ["a"])
    _ = start_copy("a", 1, 10)
    _ = start_checked("b", 2, "--check-failures 25")
    keep_reporting(["a"], 10, 4s)
    set_check("b", is_sick)
    wait(4s)
    expect promotions() == "a1 b2" and standing("a") == ready_but_suspect
    wait(3s)
    expect promotions() == "a1 b2 a3"
  })
}

test "a check that fails everywhere doesn't cost the leader" {
  with_group(probation_2s_doubling_backoff, () => {
    _ = start_checked_leader()
    for name in ["b", "c"] { _ = start_checked(name, 2, "--check-grace 0s") }
    script = each(is_sick, hangs)
    for name in ["a", "b", "c"] { set_check(name, script) }
    wait(10s)
    expect headline() == "term 1: a leads" and log_of(1)[1..] == [unhealthy_line]
    expect workers_started("a") == 1 and workers_started("b") > 1
  })
}

test "a leader that passes while it waits for its turn stays, and a spell after that is a new one" {
  with_group(probation_2s_doubling_backoff, () => {
    _ = start_checked_leader()
    _ = start_copy("b", 2, 0)
    set_check("a", is_sick)
    wait(2s)
    lock = take_lock("g/")
    wait(300ms)
    has_relapsed = each(false, true)
    if has_relapsed {
      queue_checks("a", "+")
      wait(2s)
    } else {
      set_check("a", passes)
      wait(400ms)
      report("b", 10)
    }

    _ = take lock
    wait(1s)
    expect log_of(1)[1..3] == [unhealthy_line, recovered_line] and workers_started("a") == 1
    expect log_of(1)[3..].join("\n") == if has_relapsed { unhealthy_line } else { "" }
  })
}

test "an unhealthy leader that can't log carries on, and logs once it can" {
  with_group(probation_2s_doubling_backoff, () => {
    _ = start_checked_leader()
    lock = take_lock("g/log")
    set_check("a", is_sick)
    wait(2s)
    report("a", 20)
    wait(6s)
    expect saved_state().mark == 20 and standing("a") == "leader, failing its check"
    _ = take lock
    wait(2s)
    expect log_of(1)[1..] == [unhealthy_line]
  })
}

test "under a state.json that's behind the log, an unhealthy leader stays and logs no old term" {
  with_group(probation_2s_doubling_backoff, () => {
    _ = start_checked("a", 1)
    _ = start_copy("b", 2, each(0, 10))
    yesterday = state_file()
    wait(2s)
    log = read_file("g/log")
    write_file("g/state.json", yesterday)
    set_check("a", is_sick)
    wait(3s)
    expect Exec.signals.is_empty() and read_file("g/log") == log
  })
}

test "whatever fails as an unhealthy leader is replaced, a copy that never passed never leads" {
  set_time_limit(300s)
  with_group("--max-gap 5 --settle 0s --backoff 1s", () => {
    _ = start_checked_leader("--check-failures 1")
    set_check("b", is_sick)
    _ = start_checked("b", 2)
    _ = start_checked("c", 3)
    set_check("a", is_sick)
    simulate(() => wait(600ms))

    power_loss()
    _ = start_checked("b", 2)
    _ = start_checked("d", 4)
    wait(1s)
    expect headline().ends_with("d leads") and not promotions().contains("b")
  })
}

// Fails b's checks and then a's, and returns once a has been kept. Its next check is 4 seconds off.
fn start_shared_fault() {
  _ = start_copy("a", 1, 10, "--check check-a --check-every 4s --check-failures 1")
  _ = start_checked("b", 2, "--check-failures 1000")
  wait(1500ms)
  expect headline() == "term 1: a leads" and standing("b") == "ready"
  set_check("b", is_sick)
  wait(1s)
  set_check("a", is_sick)
  while not log_of(1).has(unhealthy_line) { wait(50ms) }
}

test "a leader that was kept gets one more check, after the usual pause" {
  with_group(probation_1h_backoff_1m, () => {
    start_shared_fault()
    has_recovered = each(true, false)
    if has_recovered { set_check("a", passes) }
    set_check("b", passes)
    wait(2s)
    expect standing("b") == "ready" and headline() == "term 1: a leads"
    wait(1500ms)
    expect checks_started("a") == 2 and Exec.signals.is_empty()

    wait(2s)
    if has_recovered {
      expect headline() == "term 1: a leads" and log_of(1)[2..] == [unhealthy_line, recovered_line]
      expect workers_started("a") == 1 and saved_state().crashes_of("a") == 0
    } else {
      expect headline() == "term 2: b leads" and log_of(2)[0].contains("after a failed its checks")
    }
  })
}

const fails_slowly = Script { steps: [:sleep(3s)], code: 1 }

test "a check that started while no other copy was fit isn't the one more" {
  with_group(probation_1h_backoff_1m, () => {
    start_shared_fault()
    set_check("a", fails_slowly)
    queue_checks("b", each("", "+++++"))  // b may be fit for a while in the pause.
    wait(5s)
    set_check("b", passes)
    wait(8s)
    expect checks_started("a") == 4 and Exec.signals.is_empty()
    wait(3s)
    expect headline() == "term 2: b leads"
  })
}

test "the one more check counts even if the other copy is unfit for a while after its start" {
  with_group(probation_1h_backoff_1m, () => {
    start_shared_fault()
    set_check("a", fails_slowly)
    set_check("b", passes)
    wait(5s)
    set_check("b", is_sick)
    wait(each(1s, 3s))
    expect Exec.signals.is_empty()
    set_check("b", passes)
    wait(2500ms)
    expect headline() == "term 2: b leads"
  })
}

test "the operator needn't wait for a leader's one more check, but a favorite does" {
  with_group("--max-gap 5 --settle 300ms --probation 0s", () => {
    start_shared_fault()
    _ = start_copy("c", 0, 10)
    wait(1s)
    expect Exec.signals.is_empty() and run_command("step-down g").exit_code == 0
    wait(1500ms)
    expect headline() == "term 2: c leads" and saved_state().crashes_of("a") == 0
  })
}

test "a kept leader that couldn't log doesn't say that no other copy is fit once one is" {
  with_group(probation_1h_backoff_1m, () => {
    _ = start_copy("a", 1, 10, "--check check-a --check-every 6s --check-failures 1")
    wait(2s)
    lock = take_lock("g/log")
    set_check("a", is_sick)
    wait(5s)
    _ = start_copy("b", 2, 10)
    wait(2s)
    _ = take lock
    wait(1s)
    expect standing("a") == "leader, failing its check" and log_of(1).size == 1
  })
}

// Leaves a leading in term 1, b ready and c stopped, and returns a's wrapper.
fn start_with_retired_copy() -> HostProcess {
  a = start_copy("a", 1, 10)
  _ = start_copy("b", 2, 10)
  stop_copy(start_copy("c", 3, 10))
  wait(1s)
  expect headline() == "term 1: a leads" and standing("b") == "ready"
  a
}

fn forget(name: Str) {
  expect run_command("forget g {name}") == CommandResult { stdout: "forgot {name}\n" }
}

// The names in copies/, as in "a b".
fn folders() -> Text { by_hand(() => io.list_names("g/copies").join(" ")) }

test "a forgotten copy has no folder, row or reason, and the others carry on" {
  with_group(probation_1h_backoff_1m, () => {
    a = start_with_retired_copy()
    write_file("g/copies/c/cache/old", "data")
    earlier = log_of(1)
    forget("c")
    expect log_of(1) == earlier + ["the operator forgot c"] and folders() == "a b"
    expect status().lines()[4..].map(row => copy row[..1]) == ["a", "b"]
    wait(2s)
    expect workers_started("a") == 1 and workers_started("b") == 1

    stop_copy(a)
    wait(2s)
    expect headline() == "term 2: b leads"
    expect log_of(2)[1..] == ["passed over a (rank 1): not running"]
  })
}

test "a forget that's refused changes nothing" {
  with_group(probation_1h_backoff_1m, () => {
    _ = start_with_retired_copy()
    forget("c")
    expect run_command("run g d --promote true -- absent").exit_code == 1
    earlier = (read_file("g/log"), status(), state_file())
    expect run_command("forget g a") == refusal("a is still running")
    expect run_command("forget g b") == refusal("b is still running")
    expect run_command("forget g c") == refusal("there's no copy named c")
    expect run_command("forget g d") == refusal("there's no copy named d")
    expect run_command("forget g ../b").exit_code == 2
    expect run_command("forget g b --force").exit_code == 2
    expect run_command("forget h b") == run_command("status h")
    expect (read_file("g/log"), status(), state_file()) == earlier and folders() == "a b d"
  })
}

test "a copy is still running between workers, and comes back new once it's forgotten" {
  with_group(probation_1h_backoff_1m, () => {
    _ = start_copy("a", 1, 10)
    Exec.register_once("worker", Script { steps: [:sleep(1s)], code: 3 })
    c = start_copy("c", 3, 10)
    wait(1s)
    expect standing("c") == "not running"
    expect run_command("forget g c") == refusal("c is still running")
    wait(1s)
    stop_copy(c)
    expect workers_started("c") == 2 and status().ends_with("1  not running\n")

    forget("c")
    _ = start_copy("c", 5, 10)
    expect status().ends_with("c        5        10        0  ready\n")
  })
}

test "the last leader can be forgotten without its folder, and how it left is still told" {
  with_group(probation_1h_backoff_1m, () => {
    a = start_copy("a", 1, 10)
    wait(2s)
    stop_copy(a)
    delete_by_hand(if each(true, false) { "g/copies/a" } else { "g/copies" })
    forget("a")
    expect status() == "term 1: nobody leads since a was stopped\nmark 10, allowed gap 5\n"
    _ = start_copy("b", 2, 10)
    wait(2s)
    expect log_of(2) == ["chose b (rank 2, position 10) after a was stopped; the mark is 10"]
  })
}

test "a leader that's being stopped for its deleted folder is still running" {
  with_group(probation_1h_backoff_1m, () => {
    Exec.register("worker", stubborn_worker, ["a"])
    a = start_with_retired_copy()
    delete_by_hand("g/copies/a")
    wait(1s)
    log = read_file("g/log")
    expect run_command("forget g a") == refusal("a is still running")
    expect read_file("g/log") == log

    forget("c")  // The leader's lock says nothing about any other copy.
    expect a.wait_for_exit(15s) == 1
    forget("a")
  })
}

test "a request to step down doesn't count against a new copy of that name" {
  with_group("--max-gap 10", () => {
    [a, _, _] = start_three(100, 100)
    expect run_command("step-down g").exit_code == 0
    stop_copy(a)
    forget("a")
    _ = start_copy("a", 1, 100)
    wait(3s)
    expect promotions() == "a1 a2"
  })
}

test "nothing is forgotten under a state.json that's behind the log, or if the log is locked" {
  with_group(probation_1h_backoff_1m, () => {
    _ = start_with_retired_copy()
    log = read_file("g/log")
    if each(false, true) {
      write_file("g/state.json", state_file().replace(`"term": 1`, `"term": 0`))
      expect run_command("forget g c")
        == refusal("state.json is out of date: it has term 0, but the log has reached term 1")
    } else {
      _lock = take_lock("g/log")
      expect run_command("forget g c").exit_code == 1
    }

    expect read_file("g/log") == log and folders() == "a b c" and saved_state().members.has("c")
  })
}

test "whatever fails as a vanished leader is forgotten, its last report counts and a retry works" {
  set_time_limit(300s)
  with_group(probation_1h_backoff_1m, () => {
    a = start_copy("a", 1, 10)
    wait(1500ms)
    a.signal(:kill)
    wait(100ms)
    report("a", 50)
    first = simulate(() => run_command("forget g a"))
    power_loss()
    if saved_state().members.has("a") {
      expect first.exit_code != 0
      forget("a")
    }

    expect status() == "term 1: nobody leads since a vanished\nmark 50, allowed gap 5\n"
    expect log_of(1).has("the operator forgot a") and not folders().words().has("a")
    if first.exit_code == 0 { expect folders() == "" }
  })
}

test "two operators who forget at once act as if one came after the other" {
  with_group(probation_1h_backoff_1m, () => {
    for name in ["a", "b"] { stop_copy(start_copy(name, 1, 10)) }
    check_concurrent("forget g a", each("forget g a", "forget g b"), reads: ["status g"], busy: [
      "a frozen process",
    ])
  })
}

test "forgetting a copy between an election and its line in the log doesn't fail that promotion" {
  with_group(probation_1h_backoff_1m, () => {
    stop_copy(start_copy("c", 3, 10))
    lock = take_lock("g/leader.lock", is_shared: true)

    Exec.register("sh", Script { steps: [:sleep(5s)] })
    a = start_copy("a", 1, 10)
    wait(1s)
    expect headline() == "term 1: a is being promoted"
    command = start_command("forget g c")
    wait(500ms)
    _ = take lock
    expect command.wait_for_exit(1s) == 0
    wait(6s)
    expect headline() == "term 1: a leads" and not a.stderr().contains("failed")
    expect log_of(1)[1..] == ["passed over c (rank 3): not running", "the operator forgot c"]
  })
}

test "forget gives up on a winner that's frozen before it has logged its election" {
  with_group(probation_1h_backoff_1m, () => {
    stop_copy(start_copy("c", 3, 10))
    _lock = take_lock("g/log")
    a = start_copy("a", 1, 10)
    wait(1s)
    a.signal(:stop)
    expect run_command("forget g c")
      == refusal("a promotion is under way that isn't in the log; try again once it ends")
    expect folders() == "a c" and standing("c") == "not running"
  })
}

test "standbys that started after a backup of the present term are back once it's restored" {
  with_group(probation_10s_settle_1s, () => {
    a = start_copy("a", 1, 10)
    stop_copy(start_copy("c", 3, 10))
    wait(2s)
    backup = state_file()
    _ = start_copy("b", 2, 10)
    _ = start_copy("c", 3, 10)
    wait(1s)
    started = Exec.calls.size

    restore(backup)
    wait(2s)
    expect headline() == "term 1: a leads" and standing("b") == "ready" and standing("c") == "ready"
    expect Exec.calls.size == started

    stop_copy(a)
    wait(2s)
    expect headline() == "term 2: b leads"
    expect log_of(2)[2] == "passed over c (rank 3, position 10): as caught up, but has a worse rank"
  })
}

// Each copy's row in the status report, without its count of crashes.
fn rows() -> List<Text> {
  status().lines()[4..].map(row => {
    words = row.words().list()
    (words[..3] + words[4..]).join(" ")
  })
}

// Takes term 1 through this many steps, and returns each state that was saved on the way. Nobody is
// elected after a, since the seat stays open for an hour.
fn live_through_a_term(steps: Int) -> List<Text> {
  Exec.register("sh", Script { steps: [:sleep(500ms)] })
  Exec.register("worker", stubborn_worker, ["c"])
  _ = start_copy("a", 1, 10)
  while saved_state().term == 0 { wait(100ms) }
  expect run_command(
    "init g {probation_10s_settle_1s.replace("--settle 1s", "--settle 1h")}"
  ).exit_code == 0

  var backups = [state_file()] + List<Text>()
  var copies = Map<Text, HostProcess>()
  for step in 0..steps {
    match step {
      0 => wait(1s)  // a comes to lead.
      1 => copies["b"] = start_copy("b", 5, 10)
      2 => stop_copy(copies["b"])
      3 => _ = start_copy("b", 2, 10)
      4 => copies["c"] = start_copy("c", 3, 10)
      5 => copies["c"].signal(:term)  // This stop takes ten seconds.
      else => expect run_command("step-down g").exit_code == 0
    }

    keep_reporting(["a"], 10, 500ms)
    backups.push_unique(state_file())
  }

  backups
}

test "whichever state of the present term is restored, the running copies stand as they did" {
  set_time_limit(300s)
  with_group(probation_10s_settle_1s, () => {
    backups = live_through_a_term(each(4..8))
    (standings, started, signals) = (rows(), Exec.calls.size, Exec.signals.size)
    restore(backups[each(0..backups.size)])
    wait(2s)
    expect rows() == standings and Exec.calls.size == started and Exec.signals.size == signals
  })
}

test "whenever a restore comes in a failover, the most caught-up standby wins" {
  set_time_limit(300s)
  with_group(probation_10s_settle_1s, () => {
    a = start_copy("a", 1, 10)
    _ = start_copy("c", 3, 9)
    wait(2s)
    backup = state_file()
    wait(each(0ms, 125ms))  // Either of the standbys may be the first to take a turn.
    _ = start_copy("b", 2, 10)
    stop_copy(a)

    wait(each(0s, 500ms, 900ms))
    lock = take_lock("g/")
    write_file("g/state.json", backup)
    wait(each(0s, 700ms))
    _ = take lock
    wait(3s)
    expect promotions() == "a1 b2"
  })
}

fn add_name(how: SecondName, target: Str, name: Str) { by_hand(() => how.make(target, name)) }

// The names that have a row in the status report, as in "a b".
fn listed() -> Text {
  status().lines()[4..].map(row => copy row.cut(' ').0).join(" ")
}

test "a link to the leader's folder doesn't keep it from being succeeded" {
  with_group(probation_10s_settle_1s, () => {
    _ = start_three(100, 100)
    add_name(:link, "a", "primary")
    expect run_command("step-down g").exit_code == 0
    wait(2s)
    expect headline() == "term 2: b leads" and listed() == "a b c"
    expect log_of(2)[0].contains("after a stepped down on request")
    expect read_file("g/log") is some(log) and not log.contains("primary")
  })
}

test "a link to a standby's folder, or a snapshot of it, holds up no failover" {
  with_group(probation_10s_settle_1s, () => {
    [a, _, _] = start_three(100, 100)
    add_name(each(SecondName.all), "b", "replica")
    stop_copy(a)
    wait(2s)
    expect headline() == "term 2: b leads"
    expect log_of(2)[2..]
      == ["passed over c (rank 3, position 100): as caught up, but has a worse rank"]
  })
}

test "a copy whose own folder is a link takes over" {
  with_group(probation_10s_settle_1s, () => {
    a = start_copy("a", 1, 10)
    wait(2s)
    by_hand(() => io.make_folders("g/copies/disk2"))
    add_name(:link, "disk2", "b")
    _ = start_command("run g b --rank 2 --promote b -- worker b")
    wait(100ms)
    report("disk2", 10)
    stop_copy(a)
    wait(2s)
    expect headline() == "term 2: b leads" and listed() == "a b"
  })
}

test "beside a link, an election still waits for a copy that a restored state lacks" {
  with_group(probation_10s_settle_1s, () => {
    a = start_copy("a", 1, 10)
    _ = start_copy("c", 3, 9)
    wait(2s)
    backup = state_file()
    _ = start_copy("b", 2, 10)
    add_name(:link, "c", "replica")
    restore(backup)
    stop_copy(a)
    wait(2s)
    expect headline() == "term 2: b leads" and workers_started("b") == 1
    expect log_of(2)[2..] == ["passed over c (rank 3, position 9): less caught up"]
  })
}

// Whose name a link or a snapshot is given. A retired copy is running in the backup.
type Namesake = nobody | retired_copy | restored_copy

test "whatever other name a copy's folder has, the best standby takes over as soon as ever" {
  set_time_limit(300s)
  with_group(probation_10s_settle_1s, () => {
    a = start_copy("a", 1, 10)
    _ = start_copy("b", 2, 10)
    _ = start_copy("c", 3, 9)
    wait(2s)
    namesake = each(Namesake.all)
    var backup = ""
    if namesake is not :nobody {
      retired = start_copy("x", 0, 10)
      backup = state_file()
      stop_copy(retired)
      delete_by_hand("g/copies/x")
    }

    add_name(each(SecondName.all), each("a", "b", "c"), "x")
    if namesake is :restored_copy { restore(backup) }
    if each(false, true) { stop_copy(a) } else { expect run_command("step-down g").exit_code == 0 }
    wait(2s)
    expect promotions() == "a1 b2"
    if namesake is :nobody {
      expect listed() == "a b c" and log_of(2).size == 3
    } else {
      expect standing("x") == "not running"
    }
  })
}

test "a second name holds up no failover while its copy is stopping, or is back with another rank" {
  with_group(probation_10s_settle_1s, () => {
    is_stubborn = each(false, true)
    if is_stubborn { Exec.register("worker", stubborn_worker, ["c"]) }
    [a, _, c] = start_three(100, 100)
    add_name(each(SecondName.all), "c", "spare")
    c.signal(:term)
    wait(100ms)
    if not is_stubborn { _ = start_copy("c", 4, 100) }
    stop_copy(a)
    wait(2s)
    expect promotions() == "a1 b2"
  })
}

test "a leader whose folder is replaced by another copy's is succeeded" {
  with_group(probation_10s_settle_1s, () => {
    [a, _, _] = start_three(100, 100)
    a.signal(:kill)
    delete_by_hand("g/copies/a")
    add_name(each(SecondName.all), each("b", "c"), "a")
    wait(2s)
    expect promotions() == "a1 b2" and standing("a") == "not running"
  })
}
