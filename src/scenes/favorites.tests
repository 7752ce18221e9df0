// A favorite only unseats a healthy leader after its probation, and only gets one try.
import exec { Script }
import server/scenarios { becomes_true, run_command, wait }
import ../main { with_group }
import ../messages
import ./helpers {
  checks_started, headline, hold_up, keep_reporting, log_of, probation_10s_settle_1s, probation_2s,
  probation_2s_doubling_backoff, promotions, queue_checks, report, restore, saved_state, set_check,
  standing, start_checked, start_copy, state_file, status, stop_copy, stubborn_worker,
  workers_started,
}

with scenarios
with messages

// Has b lead at position 100, long enough ago for its own probation to be over.
fn start_second_choice() {
  _ = start_copy("b", 2, 100)
  wait(15s)
  expect headline() == "term 1: b leads"
}

const ready_but_tried = "ready, but has had its try as favorite"

// Waits until b's worker is next started, and has that one report this position.
fn restart_leader_at(position: Int) {
  started = workers_started("b")
  expect becomes_true(15s, () => workers_started("b") > started)
  report("b", position)
}

// What keeps a favorite out once the leader has begun to stop for it.
type Mishap = falls_behind | fails_its_check | freezes | is_restarted | has_its_state_restored

test "a returning favorite takes over after its probation, which a restart begins again" {
  with_group("--max-gap 10 --probation 10s", () => {
    start_second_choice()
    a = start_copy("a", 1, 100)
    wait(8s)
    a.signal(:term)
    _ = start_copy("a", 1, 100)
    wait(9500ms)
    expect headline() == "term 1: b leads"

    wait(4s)
    expect log_of(2)[0]
      == "chose a (rank 1, position 100) after b stepped down for a; the mark is 100"
    expect status().contains("b        2         -        0  no position reported")
  })
}

test "a favorite that's stuck behind the leader doesn't unseat it" {
  with_group("--max-gap 10 --probation 10s", () => {
    start_second_choice()
    _ = start_copy("a", 1, 99)
    wait(30s)
    expect headline() == "term 1: b leads"
  })
}

test "a favorite that keeps pace with a busy leader does unseat it" {
  with_group("--max-gap 10 --probation 10s", () => {
    start_second_choice()
    _ = start_copy("a", 1, 100)
    for position in 101..170 {
      if Exec.signals.has(:term) { break }
      report("b", position)
      report("a", position - 3)
      wait(200ms)
    }

    wait(3s)
    expect promotions() == "b1 a2"
  })
}

test "probation starts again with each term, even for a favorite that has been up all along" {
  with_group("--max-gap 10 --probation 10s", () => {
    _ = start_copy("a", 1, 99)
    b = start_copy("b", 2, 100)
    _ = start_copy("c", 3, 100)
    wait(15s)
    b.signal(:term)
    wait(3s)
    report("a", 100)
    wait(8s)
    expect headline() == "term 2: c leads"
    wait(5s)
    expect promotions() == "b1 c2 a3"
  })
}

test "a favorite that has only reached where the mark was long ago doesn't unseat the leader" {
  with_group("--max-gap 10 --probation 10s", () => {
    start_second_choice()
    _ = start_copy("a", 1, 100)
    report("b", 105)
    wait(30s)
    expect headline() == "term 1: b leads"
  })
}

test "a favorite's probation starts again at the first pass after any failure" {
  with_group(probation_2s_doubling_backoff, () => {
    _ = start_checked("b", 2)
    wait(1s)
    queue_checks("a", "+-".repeat(16))
    _ = start_checked("a", 1)
    while checks_started("a") < 32 { wait(50ms) }
    wait(2s)
    expect headline() == "term 1: b leads" and not Exec.signals.has(:term)
    expect saved_state().crashes_of("a") == 0
    wait(2s)
    expect headline() == "term 2: a leads"
  })
}

test "a favorite that wasn't responding starts its probation again, but not after a short pause" {
  with_group(probation_10s_settle_1s, () => {
    _ = start_copy("b", 2, 10)
    wait(2s)
    a = start_copy("a", 1, 10)
    wait(2s)
    is_long = each(true, false)
    hold_up(:frozen_wrapper(a), if is_long { 12s } else { 2s })
    wait(if is_long { 9500ms } else { 5500ms })
    expect headline() == "term 1: b leads" and workers_started("b") == 1
    wait(3s)
    expect log_of(2)[0].starts_with("chose a (rank 1, position 10) after b stepped down for a")
  })
}

test "a leader isn't stopped for a check that its favorite passed before it was frozen" {
  with_group(probation_10s_settle_1s, () => {
    _ = start_copy("b", 2, 10)
    wait(2s)
    set_check("a", Script { steps: [:sleep(1s)] })
    a = start_copy("a", 1, 10, "--check check-a")
    wait(1500ms)
    expect standing("a") == "ready"
    set_check("a", Script { steps: [:sleep(1s)], code: 1 })
    hold_up(:frozen_wrapper(a), 12s)
    wait(5s)
    expect headline() == "term 1: b leads" and workers_started("b") == 1
  })
}

test "whatever silences a favorite, it has to respond through a whole probation, but only once" {
  set_time_limit(300s)
  with_group(probation_10s_settle_1s, () => {
    _ = start_copy("b", 2, 10)
    wait(1500ms)
    a = start_copy("a", 1, 10, each("", "--check check-a --check-timeout 1m"))
    started = Clock.monotonic()
    (earlier, time) = each((1s, 4s), (1s, 5500ms), (9s, 5500ms), (1s, 12s))
    wait(earlier)
    hold_up(each(:frozen_wrapper(a), :paused_machine, :hung_disk, :full_disk), time)

    // A call that's stalled on the simulated disk can take another second to return.
    while standing("a") == "not responding" { wait(50ms) }
    wait(if time > 5s { 9500ms } else { started + 9400ms - Clock.monotonic() })
    expect not Exec.signals.has(:term)
    wait(1500ms)
    expect Exec.signals.has(:term)
  })
}

test "a favorite that misses the leader's last write gets one try, until its wrapper starts anew" {
  with_group(probation_10s_settle_1s, () => {
    _ = start_copy("b", 2, 10)
    wait(2s)
    a = start_copy("a", 1, 10)
    restart_leader_at(11)
    wait(2s)
    expect log_of(2)[1] == "passed over a (rank 1, position 10): less caught up"
    report("a", 11)
    wait(25s)
    expect headline() == "term 2: b leads" and standing("a") == ready_but_tried

    stop_copy(a)
    _ = start_copy("a", 1, 11)
    expect standing("a") == "ready"
    restart_leader_at(12)
    wait(2s)
    expect headline() == "term 3: b leads"
    expect log_of(3)[0].starts_with("chose b (rank 2, position 12) after b stepped down for a")
  })
}

test "a favorite whose worker dies in its promotion gets one try, until a promotion succeeds" {
  with_group(probation_10s_settle_1s, () => {
    _ = start_copy("b", 2, 10)
    wait(2s)
    Exec.register_once("worker", Script { steps: [:sleep(13s)], code: 3 }, ["a"])
    Exec.register_once("sh", Script { steps: [:sleep(5s)] }, ["a"])
    _ = start_copy("a", 1, 10)
    keep_reporting(["a", "b"], 10, 16s)
    expect promotions() == "b1 a2 b3"
    wait(25s)
    expect headline() == "term 3: b leads" and standing("a") == ready_but_tried

    expect run_command("promote g a").exit_code == 0
    keep_reporting(["b"], 10, 3s)
    expect headline() == "term 4: a leads" and run_command("step-down g").exit_code == 0
    keep_reporting(["a"], 10, 3s)
    expect headline() == "term 5: b leads" and standing("a") == "ready"
    wait(12s)
    expect headline() == "term 6: a leads"
  })
}

test "whatever keeps a favorite out, and however the leader's stop ends, that only happens once" {
  set_time_limit(300s)
  with_group(probation_2s, () => {
    Exec.register_once("worker", stubborn_worker, ["b"])
    b = start_copy("b", 2, 10, "--stop-timeout 1s")
    wait(1s)
    a = start_checked("a", 1, "--check-failures 10")
    backup = state_file()
    expect becomes_true(5s, () => Exec.signals.has(:term))

    mishap = each(Mishap.all)
    position = if mishap is :falls_behind | :has_its_state_restored { 20 } else { 10 }
    report("b", position)
    match mishap {
      :falls_behind => {}
      :fails_its_check => queue_checks("a", "-".repeat(9))
      :freezes => a.signal(:stop)
      :is_restarted => queue_checks("a", "-".repeat(10))
      :has_its_state_restored => restore(backup)
    }

    if each(false, true) {
      b.signal(:kill)
      _ = start_copy("b", 2, position)
    }

    keep_reporting(["b"], position, if mishap is :freezes { 6s } else { 3s })
    a.signal(:cont)
    keep_reporting(["a"], position, 8s)
    expect headline() == "term 2: b leads" and workers_started("b") == 2
    expect standing("a") == ready_but_tried
  })
}

test "a favorite that has had its try stands in elections, and leaves another favorite its own" {
  with_group(probation_2s, () => {
    b = start_copy("b", 3, 10)
    wait(1s)
    _ = start_copy("a", 1, 10)
    restart_leader_at(11)
    wait(1s)
    _ = start_copy("c", 2, 11)
    is_leader_stopped = each(true, false)
    if is_leader_stopped {
      report("a", 11)
      stop_copy(b)
      wait(1s)
      expect headline() == "term 3: a leads"
    } else {
      expect standing("a") == ready_but_tried and standing("c") == "ready"
      wait(4s)
      expect log_of(3)[0].starts_with("chose c (rank 2, position 11) after b stepped down for c")
      report("a", 11)
      wait(5s)
      expect headline() == "term 3: c leads"
    }
  })
}
