// Terms only rise, and every promotion is in the log.
import io
import server/scenarios {
  power_loss, read_file, remove_file, run_command, start_command, wait, write_file,
}
import ../main { with_group }
import ../messages
import ./helpers {
  by_hand, delete_by_hand, headline, log_of, probation_2s, promotions, refusal, report, start_copy,
  start_three, take_lock,
}

with scenarios
with messages

test "the term and the mark survive a power cut" {
  with_group("--max-gap 10", () => {
    _ = start_three(50, 50)
    power_loss()
    _ = start_copy("b", 2, 50)
    wait(10s)
    expect promotions() == "a1"

    report("b", 90)
    wait(1s)
    expect promotions() == "a1 b2"
  })
}

test "whatever fails in a failover, terms rise, each is logged, and a laggard never leads" {
  set_time_limit(300s)
  with_group("--max-gap 10 --settle 0s --backoff 1s", () => {
    a = start_copy("a", 1, 100)
    wait(500ms)
    _ = start_copy("b", 3, 95)
    _ = start_copy("c", 2, 89)
    wait(500ms)
    simulate(() => {
      a.signal(:term)
      wait(600ms)
    })

    // Whoever is left goes down too, and the group has to get back on its feet.
    power_loss()
    _ = start_copy("c", 2, 89)
    _ = start_copy("d", 4, 90)
    wait(1s)
    expect headline().ends_with("d leads")

    var last_term = 0
    for words in Exec.calls.filter(words => words[0] == "sh") {
      (name, term) = (words[2], words[4].to_int() else panic("a term is a number"))
      expect term > last_term and name != "c"
      expect log_of(term).any(line => line.starts_with("chose {name} "))
      last_term = term
    }
  })
}

test "init doesn't start the terms again beside an old log" {
  with_group("--max-gap 10", () => {
    write_file("h/log", "")
    expect run_command("init h --max-gap 1")
      == refusal("that folder has a log or copies but no state.json, so terms would start again")
  })
}

test "init doesn't start the terms again once the log has been rotated" {
  with_group("--max-gap 10", () => {
    _ = start_three(100, 100)
    by_hand(() => io.rename("g/log", "g/log.1"))
    remove_file("g/state.json")
    expect run_command("init g --max-gap 10").exit_code == 1
    expect read_file("g/state.json") is none
  })
}

test "whichever of a group's files are lost, the terms carry on or there are no more" {
  with_group("--max-gap 10 --settle 0s", () => {
    a = start_copy("a", 1, 100)
    wait(1s)
    a.signal(:term)
    expect a.wait_for_exit(1s) == 0

    // With none of these three, the folder is no different from one whose first init was cut short.
    kept: Str = each("state.json", "log", "copies")
    for name in ["state.json", "log", "copies", "leader.lock"] {
      if name != kept and each(false, true) { delete_by_hand("g/{name}") }
    }

    has_state = read_file("g/state.json") is not none
    _ = run_command("init g --max-gap 10 --settle 0s")
    write_file("g/leader.lock", "")
    _ = start_copy("b", 1, 100)
    wait(1s)
    expect promotions() == if has_state { "a1 b2" } else { "a1" }
  })
}

test "a winner isn't promoted if the log gains its term while it waits for leader.lock" {
  with_group(probation_2s, () => {
    lock = take_lock("g/leader.lock", is_shared: true)

    _ = start_copy("a", 1, 10)
    wait(1500ms)
    expect headline() == "term 1: a is being promoted"
    write_file("g/log", "2027-01-06T06:20:55.167Z term 1: chose b\n")
    _ = take lock
    wait(1s)
    expect promotions() == ""
  })
}

test "the log says who was chosen, and why each of the others wasn't" {
  with_group("--max-gap 10", () => {
    [a, _, _] = start_three(95, 97)
    _ = start_copy("d", 3, 97)
    _ = start_copy("e", 4, 97)
    _ = start_copy("f", 1, 60)
    _ = start_command("run g g --promote true -- worker")
    a.signal(:kill)
    wait(3s)
    expect log_of(1)[0] == "chose a (rank 1, position 100) as the first leader; the mark is 100"
    expect log_of(2) == [
      "chose c (rank 3, position 97) after a vanished; the mark is 100",
      "passed over a (rank 1): not running",
      "passed over b (rank 2, position 95): less caught up",
      "passed over d (rank 3, position 97): tied, and later by name",
      "passed over e (rank 4, position 97): as caught up, but has a worse rank",
      "passed over f (rank 1, position 60): 40 behind, which is over the allowed gap",
      "passed over g (rank 100): no position reported",
    ]
  })
}

test "nobody is promoted unless the log can say so" {
  with_group("--max-gap 10", () => {
    write_file("g/log/in-the-way", "")
    _ = start_copy("a", 1, 100)
    wait(5s)
    expect promotions() == "" and headline() == "term 1: nobody leads since a failed its promotion"
  })
}

test "a log that's missing, empty or torn is no obstacle" {
  with_group(probation_2s, () => {
    [a, _, _] = start_three(100, 100)
    log = read_file("g/log") else panic("a was promoted")
    remove_file("g/log")
    left: Text? = each(none, "", "{log}2027-01-06T06:20:55.167Z term 9")
    if left is some(text) { write_file("g/log", text) }
    a.signal(:term)
    wait(2s)
    expect headline() == "term 2: b leads" and log_of(2)[0].starts_with("chose b")
  })
}
