// Stopping a copy, and telling a stop from a crash.
import exec { Script }
import io
import sim
import server/scenarios { wait }
import ../main { with_group }
import ../messages
import ./helpers {
  headline, is_sick, log_of, probation_10s_settle_1s, probation_1h_backoff_1m, promotions,
  saved_state, set_check, standing, start_copy, start_three, start_two, status, stubborn_worker,
  take_lock, workers_started,
}

with scenarios
with messages

test "a signal stops the worker, and then the wrapper" {
  with_group("--max-gap 10", () => {
    a = start_copy("a", 1, 100)
    a.signal(each(:term, :int, :hup))
    expect a.wait_for_exit(1s) == 0 and Exec.signals.has(:term)
    expect a.stderr() == "standby a: started as a standby\nstandby a: was stopped\n"
    expect standing("a") == "not running"
  })
}

test "a signal that couldn't be sent is sent again" {
  with_group("--max-gap 10", () => {
    is_stubborn = each(false, true)
    if is_stubborn { Exec.register("worker", stubborn_worker, ["a"]) }
    [a, _, _] = start_three(100, 100)
    if not is_stubborn { Exec.signal.answer_next(:failed(:other)) }
    a.signal(:term)
    if is_stubborn {
      wait(9s)
      Exec.signal.answer_next(:failed(:other))  // This time it's the kill.
    }

    wait(5s)
    expect promotions() == "a1 b2"
  })
}

test "whatever its timeout, a stop sends one SIGTERM and kills nothing until that's over" {
  with_group(probation_1h_backoff_1m, () => {
    Exec.register("worker", stubborn_worker)
    timeout = each(2s, 60s, 61s, 5m)
    a = start_copy("a", 1, 10, "--stop-timeout {timeout}")
    wait(2s)
    expect headline() == "term 1: a leads"
    expect Exec.start_settings[0].group is :tree(linger) and linger >= timeout
    a.signal(:term)
    wait(timeout - 100ms)
    expect Exec.signals == [:term, :cont]
    expect a.wait_for_exit(1s) == 0 and Exec.signals == [:term, :cont, :kill]
  })
}

test "a worker's end is a crash just if it comes before its wrapper's signal" {
  sim.set_max_delay(0ms)  // The two come within one tick.
  with_group(probation_1h_backoff_1m, () => {
    Exec.register("worker", Script { steps: [:sleep(2990ms)], code: 3, ignores_signals: true })

    // A simulated process isn't seen to end until it's reaped. So the wrapper's tries to watch this
    // one fail for three seconds, and the next is told that it has ended.
    for _ in 0..12 { Machine.process.answer_next(:failed(:other)) }
    ProcessControl.wait_for_exit.answer_next(:exited)
    a = start_copy("a", 1, 10)
    wait(2400ms)
    expect headline() == "term 1: a leads"

    // If the folder stays locked, the wrapper is waiting for a turn through both.
    var lock: io.Lock? = take_lock("g/")
    is_waiting = each(false, true)
    if not is_waiting { _ = lock.take() }
    is_signal_first = each(false, true)
    wait(if is_signal_first { 470ms } else { 520ms })
    a.signal(each(:term, :int, :hup))
    wait(100ms)
    _ = lock.take()

    expect a.wait_for_exit(1s) == 0 and workers_started("a") == 1
    ending = if is_signal_first { "was stopped" } else { "crashed with exit code 3" }
    expect headline() == "term 1: nobody leads since a {ending}"
    expect saved_state().crashes_of("a") == if is_signal_first { 0 } else { 1 }
  })
}

test "a signal during a stop for failed checks changes neither its timeout nor its cause" {
  with_group(probation_10s_settle_1s, () => {
    Exec.register("worker", stubborn_worker, ["a"])
    [a, _] = start_two("--check check-a --check-every 200ms --check-failures 1 --stop-timeout 3s")
    set_check("a", is_sick)
    while not Exec.signals.has(:term) { wait(10ms) }
    wait(1s)
    a.signal(:term)
    expect a.wait_for_exit(1900ms) is none
    expect a.wait_for_exit(300ms) == 0

    wait(2s)
    expect headline() == "term 2: b leads" and log_of(2)[0].contains("after a failed its checks")
    expect status().contains("a        1         -        1  not running\n")
  })
}
