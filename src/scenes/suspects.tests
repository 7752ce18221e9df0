// What makes a copy suspect, what that costs it, and what clears it.
import exec { Script }
import sim
import server/scenarios { HostProcess, run_command, wait, write_file }
import ../main { with_group }
import ../messages
import ./helpers {
  headline, keep_reporting, log_of, probation_2s, promotions, ready_but_suspect, report, standing,
  start_copy, status, take_lock,
}

with scenarios
with messages

// Has the favorite a fail its promotion in term 2, between b's terms 1 and 3. Returns a and b.
fn start_broken_favorite() -> [HostProcess; 2] {
  b = start_copy("b", 2, 10)
  wait(2s)
  Exec.register_once("sh", Script { code: 1 })
  a = start_copy("a", 1, 10)
  keep_reporting(["a", "b"], 10, 8s)
  expect promotions() == "b1 a2 b3"
  [a, b]
}

// Stops further elections, and returns how a's next worker stands once it has backed off.
fn standing_after_restart() -> Text {
  expect run_command("init g --max-gap 5 --settle 1h --backoff 1s --max-backoff 1s").exit_code == 0
  keep_reporting(["a"], 10, 6s)
  standing("a")
}

test "a favorite whose promotion failed leaves the leader alone until its wrapper is started anew" {
  with_group(probation_2s, () => {
    [a, _] = start_broken_favorite()
    wait(20s)
    expect headline() == "term 3: b leads"
    expect status().contains("a        1        10        0  {ready_but_suspect}\n")

    a.signal(each(:term, :kill))
    _ = start_copy("a", 1, 10)
    wait(1500ms)
    expect standing("a") == "ready"
    wait(3s)
    expect headline() == "term 4: a leads"
  })
}

test "two copies whose promotions hang don't keep out a third that's as caught up" {
  with_group(probation_2s, () => {
    Exec.register("sh", Script { steps: [:sleep(1h)] })
    Exec.register("sh", Script {}, ["c"])
    for index, name in ["a", "b", "c"] {
      _ = start_copy(name, index + 1, 10, "--promote-timeout 3s")
    }

    keep_reporting(["a", "b"], 10, 20s)
    expect promotions() == "a1 b2 c3" and headline() == "term 3: c leads"
    expect log_of(3)[1]
      == "passed over a (rank 1, position 10): as caught up, but its last promotion failed"
  })
}

test "a suspect copy wins if it's the most caught up or is named, and success clears it" {
  with_group(probation_2s, () => {
    [_, b] = start_broken_favorite()
    _ = start_copy("c", 3, 10)
    is_named = each(false, true)
    if is_named {
      expect run_command("promote g a").exit_code == 0
    } else {
      report("a", 12)
      b.signal(:term)
    }

    wait(2s)
    expect headline() == "term 4: a leads"
    why = if is_named { "the operator named another" } else { "less caught up" }
    expect log_of(4)[2] == "passed over c (rank 3, position 10): {why}"

    expect run_command("promote g c").exit_code == 0
    keep_reporting(["a"], 12, 3s)
    expect headline() == "term 5: c leads" and standing("a") == "ready"
  })
}

test "whichever promotion commands are broken, each is tried once before a sound copy leads" {
  set_time_limit(300s)
  with_group(probation_2s, () => {
    names: [Str; 3] = ["a", "b", "c"]
    sound = each(0..3)
    Exec.register(
      "sh",
      each(Script { code: 1 }, Script { steps: [:sleep(1h)] }, Script { runnable: false }),
    )
    Exec.register("sh", Script {}, [names[sound]])
    for rank, name in names { _ = start_copy(name, rank, 10, "--promote-timeout 3s") }
    keep_reporting(names, 10, 14s)
    expect headline() == "term {sound + 1}: {names[sound]} leads"
  })
}

test "a copy isn't suspect for a promotion that failed before its command was started" {
  with_group(probation_2s, () => {
    is_log_at_fault = each(false, true)
    if is_log_at_fault { write_file("g/log/in-the-way", "") }
    lock = take_lock("g/leader.lock", is_shared: true)

    if is_log_at_fault { _ = take lock }
    a = start_copy("a", 1, 10)
    wait(1s)
    expect standing_after_restart() == "ready" and a.stderr().contains("failed its promotion")
  })
}

test "whenever its worker crashes, a copy is suspect just if its last command to end has failed" {
  sim.set_max_delay(0ms)  // The crash is timed to fall before, within or after the command's tick.
  with_group("--max-gap 5 --settle 0s --backoff 0s", () => {
    (first_code, second_code) = (each(0, 1), each(0, 1))
    lifetime = each(300ms, 450ms, 900ms)
    for time in [900ms, lifetime] {
      Exec.register_once("worker", Script { steps: [:sleep(time)], code: 3 })
    }

    for code in [first_code, second_code] {
      Exec.register_once("sh", Script { steps: [:sleep(100ms)], code })
    }

    _ = start_copy("a", 1, 10)
    while promotions() != "a1 a2" { keep_reporting(["a"], 10, 100ms) }
    last_code = if lifetime == 300ms { first_code } else { second_code }
    expect standing_after_restart() == if last_code == 0 { "ready" } else { ready_but_suspect }
  })
}

test "a leader doesn't make way for a favorite that a suspect copy is ahead of" {
  with_group(probation_2s, () => {
    _ = start_broken_favorite()
    _ = start_copy("f", 1, 10)

    // Reports are read one after another, so f has to trail by over a step to be seen to trail.
    for position in 12..120 {
      report("b", position)
      report("a", position)
      report("f", position - 2)
      wait(50ms)
    }

    expect promotions() == "b1 a2 b3"
    keep_reporting(["a", "b", "f"], 120, 2s)
    expect promotions() == "b1 a2 b3 f4"
  })
}
