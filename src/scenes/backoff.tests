// A copy that keeps crashing has to stay up longer each time before it may lead.
import exec { Script }
import sim
import server/scenarios { wait }
import ../main { with_group }
import ../messages
import ./helpers { hold_up, log_of, promotions, report, standing, start_copy, start_three, status }

with scenarios
with messages

test "a copy whose promotions keep failing waits longer each time" {
  with_group("--max-gap 0 --settle 0s --backoff 4s", () => {
    Exec.register("sh", Script { code: 1 })
    _ = start_copy("a", 1, 100)
    var seconds = List<Int>()
    for second in 0..40 {
      report("a", 100)
      wait(1s)
      if promotions().words().count() > seconds.size { seconds.push(second) }
    }

    // Each attempt also takes a pause of a second and a few ticks.
    expect seconds == [0, 5, 15, 32]
    expect standing("a").ends_with("after 4 crashes")
  })
}

test "a worker that keeps crashing as leader waits longer each time, up to the maximum" {
  with_group("--max-gap 0 --settle 0s --backoff 2s --max-backoff 6s", () => {
    // Each run lasts this long, and so only leads if its backoff is shorter.
    for seconds in [1, 3, 3, 5, 7] {
      Exec.register_once("worker", Script { steps: [:sleep(1s * seconds)], code: 1 })
    }

    a = start_copy("a", 1, 100)
    for _ in 0..70 {
      report("a", 100)
      wait(400ms)
    }

    runs = a.stderr().split_text("started as a standby").list()[1..=5]
    expect runs.map(run => run.contains("leads")) == [true, true, false, false, true]
  })
}

test "killing a wrapper counts as a crash, which is forgotten in time" {
  sim.set_max_delay(0ms)  // The log gives the time that's left, to the second.
  with_group("--max-gap 10 --backoff 8s --max-backoff 10s", () => {
    [a, _, _] = start_three(95, 95)
    a.signal(:kill)
    _ = start_copy("a", 9, 100)
    wait(3s)
    expect log_of(2)[1]
      == "passed over a (rank 9, position 100): backing off for 6s more, after 1 crash"
    expect status().contains("a        9       100        1  backing off")
    wait(1m)
    expect status().contains("a        9       100        0  ready")
  })
}

test "a copy's backoff goes on while it's frozen" {
  with_group("--max-gap 5 --settle 1h --backoff 10s", () => {
    start_copy("a", 1, 10).signal(:kill)
    a = start_copy("a", 1, 10)
    hold_up(:frozen_wrapper(a), 8s)
    wait(1s)
    expect standing("a").starts_with("backing off")
    wait(1500ms)
    expect standing("a") == "ready"
  })
}
