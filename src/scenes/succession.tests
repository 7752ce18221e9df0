// When there's no leader, the most caught-up copy that's fit takes over.
import exec { Script }
import sim
import server/scenarios { main_host, wait, write_file }
import ../main { with_group }
import ../messages
import ./helpers {
  headline, hold_up, log_of, probation_10s_settle_1s, promotions, report, start_copy, start_three,
  start_two, status,
}

with scenarios
with messages

test "when the leader goes, the most caught-up standby is promoted with the next term" {
  with_group("--max-gap 10", () => {
    [a, _, _] = start_three(95, 97)
    a.signal(each(:term, :kill))
    wait(3s)
    expect headline() == "term 2: c leads" and promotions() == "a1 c2"
  })
}

test "a standby that catches up while the seat is open wins it" {
  with_group("--max-gap 10", () => {
    [a, _, _] = start_three(95, 97)
    a.signal(:kill)
    wait(1500ms)
    report("b", 100)
    wait(2s)
    expect promotions() == "a1 b2"
  })
}

test "each vacancy gets its own settling time, even if the last winner never took the lock" {
  with_group("--max-gap 10", () => {
    write_file("g/log/in-the-way", "")  // So each promotion fails at once.
    _ = start_copy("a", 1, 100)
    _ = start_copy("b", 2, 100)
    wait(3500ms)
    expect headline() == "term 1: nobody leads since a failed its promotion"
    wait(2s)
    expect headline() == "term 2: nobody leads since b failed its promotion"
  })
}

test "a wrapper that's waiting for its turn isn't taken to be frozen" {
  with_group("--max-gap 10", () => {
    [a, _, _] = start_three(100, 92)
    a.signal(:term)
    wait(600ms)
    hold_up(:locked_folder, 6s)
    expect not status().contains("not responding")
    wait(3s)
    expect promotions() == "a1 b2"
    expect log_of(2)[2] == "passed over c (rank 3, position 92): less caught up"
  })
}

test "whatever holds the whole group up in a failover, the most caught-up standby wins" {
  set_time_limit(300s)
  with_group("--max-gap 10 --settle {each("0s", "2s")}", () => {
    is_b_ahead = each(false, true)
    [a, _, _] = if is_b_ahead { start_three(100, 92) } else { start_three(92, 100) }
    a.signal(:kill)
    wait(each(0s, 600ms, 1900ms))
    hold_up(each(:locked_folder, :paused_machine, :hung_disk), each(3s, 4900ms, 6s, 17s))
    wait(4s)
    expect promotions() == if is_b_ahead { "a1 b2" } else { "a1 c2" }
    expect log_of(2)[2].ends_with("position 92): less caught up")
  })
}

test "a promotion that fails or hangs passes the seat on" {
  with_group("--max-gap 10", () => {
    Exec.register("sh", each(Script { code: 1 }, Script { steps: [:sleep(1h)] }), ["a"])
    a = start_copy("a", 1, 100)
    _ = start_copy("b", 2, 100)
    wait(36s)
    expect headline() == "term 2: b leads" and promotions() == "a1 b2"
    expect a.stderr().contains("failed its promotion")
  })
}

test "a win that was saved, though the save reported a failure, is given back" {
  with_group("--max-gap 10", () => {
    a = start_copy("a", 1, 100)
    _ = start_copy("b", 2, 95)
    wait(1s)

    // The new state is synced and takes its name, and then its folder's sync fails. The disk has to
    // work again by the next tick, or the wrapper would exit.
    main_host().set_disk_fault(:error_after(1))
    for _ in 0..300 {
      if a.stderr().contains("state.json") { break }
      wait(10ms)
    }

    main_host().set_disk_fault(:ok)
    expect headline() == "term 1: a is being promoted"
    wait(4s)
    expect promotions() == "b2"
    expect log_of(2)[0]
      == "chose b (rank 2, position 95) after a failed its promotion; the mark is 100"
  })
}

test "whichever call fails in an election, a fit copy goes on to lead" {
  set_time_limit(300s)
  sim.set_max_delay(10ms)  // Or a wrapper may be paused for seconds, with the folder locked.
  with_group("--max-gap 10 --settle 0s --backoff 0s", () => {
    _ = start_copy("a", 1, 100)
    _ = start_copy("b", 2, 95)
    simulate(only: [:error], () => wait(300ms))

    // A copy whose promotion failed has a new worker, which has to report again.
    wait(2s)
    report("a", 100)
    report("b", 95)
    wait(1s)
    expect headline().ends_with(" leads")
  })
}

test "a leader whose worker finishes is succeeded, and has no crash" {
  with_group(probation_10s_settle_1s, () => {
    Exec.register("worker", Script { steps: [:sleep(4s)] }, ["a"])
    [a, _] = start_two()
    expect a.wait_for_exit(3s) == 0
    wait(2s)
    expect log_of(2)[0] == "chose b (rank 2, position 10) after a finished; the mark is 10"
    expect status().contains("a        1         -        0  not running\n")
  })
}
