// The allowed gap, and the mark that it's measured from.
import exec { Script }
import sim
import server/scenarios {
  CommandResult, HostProcess, power_loss, read_file, run_command, wait, write_file,
}
import ../main { with_group }
import ../messages
import ./helpers {
  headline, hold_up, log_of, probation_2s, promotions, refusal, report, saved_state, standing,
  start_copy, start_three, state_file, status, stubborn_worker,
}

with scenarios
with messages

// Neither of a copy's files is synced, so only the saved mark is sure to be left.
fn cut_power_and_lose_reports(name: Str) {
  power_loss()
  for file in ["position", "card.json"] { write_file("g/copies/{name}/{file}", "") }
}

// Has a lead in term 1 at position 10, while b wrongly reports a million. Returns a.
fn start_with_wrong_report() -> HostProcess {
  a = start_copy("a", 1, 10)
  _ = start_copy("b", 2, 10)
  wait(2s)
  report("b", 1_000_000)
  wait(1s)
  a
}

test "nobody is promoted from too far behind the leader's last report" {
  with_group("--max-gap 10", () => {
    [a, _, _] = start_three(100, 100)
    report("a", 111)  // Its wrapper dies without having seen this.
    a.signal(:kill)
    wait(20s)
    expect headline() == "term 1: nobody leads since a vanished"

    report("c", 101)
    wait(1s)
    expect promotions() == "a1 c2"
  })
}

test "what a leader reports while it's being stopped outlasts its worker's restart" {
  with_group("--max-gap 10", () => {
    Exec.register("worker", stubborn_worker, ["a"])
    _ = start_three(100, 100)
    expect run_command("step-down g").exit_code == 0
    wait(5s)
    report("a", 111)

    // Nobody looks at the group again until this worker has been killed.
    hold_up(:locked_folder, 8s)
    wait(12s)
    expect promotions() == "a1" and standing("a") == "no position reported"
    expect standing("b") == "11 behind, which is over the allowed gap"
  })
}

test "what a worker reports during a long promotion survives a power cut" {
  with_group("--max-gap 10", () => {
    Exec.register("sh", Script { steps: [:sleep(20s)] }, ["a"])
    _ = start_copy("a", 1, 100)
    _ = start_copy("b", 2, 100)
    wait(3s)
    report("a", 500)
    wait(15s)
    cut_power_and_lose_reports("a")
    _ = start_copy("b", 2, 100)
    wait(10s)
    expect promotions() == "a1" and standing("b") == "400 behind, which is over the allowed gap"
  })
}

test "what a leader reports during a long stop survives a power cut" {
  with_group("--max-gap 10", () => {
    Exec.register("worker", stubborn_worker, ["a"])
    [a, _, _] = start_three(100, 100)
    if each(false, true) { a.signal(:term) } else { _ = run_command("step-down g") }
    wait(1s)
    report("a", 500)
    wait(1s)
    cut_power_and_lose_reports("a")
    _ = start_copy("b", 2, 100)
    wait(10s)
    expect promotions() == "a1" and standing("b") == "400 behind, which is over the allowed gap"
  })
}

test "the saved mark keeps up with a copy's reports, through every stage of its time in the seat" {
  sim.set_max_delay(0ms)  // This measures how late the mark is.
  with_group("--max-gap 10", () => {
    Exec.register("sh", Script { steps: [:sleep(2s)], code: each(0, 1) }, ["b"])
    _ = start_copy("a", 1, 100)
    b = start_copy("b", 2, 100)
    wait(3s)
    expect run_command(each("step-down g", "promote g b", "promote g b --force")).exit_code == 0

    for position in 101..170 {
      report("b", position)
      wait(100ms)
      if b.stderr().contains("failed its promotion") { break }
      expect saved_state().mark >= position - 3
    }

    expect promotions() == "a1 b2"
  })
}

test "a copy that's too far behind is only promoted by force, which moves the mark" {
  with_group("--max-gap 10", () => {
    [a, _, _] = start_three(50, 45)
    expect run_command("promote g a") == refusal("a already leads")
    expect run_command("promote g z") == refusal("there's no copy named z")
    a.signal(:kill)
    wait(5s)
    expect run_command("promote g a --force") == refusal("a can't lead: not running")
    expect run_command("promote g b")
      == refusal("b can't lead: 50 behind, which is over the allowed gap (--force overrides that)")

    expect run_command("promote g b --force").exit_code == 0
    wait(1s)
    expect log_of(2)[0].starts_with("the operator forced b") and standing("c") == "ready"
    expect status().starts_with("term 2: b leads\nmark 50,")
  })
}

test "forcing the leader takes a wrong report back" {
  with_group(probation_2s, () => {
    _ = start_with_wrong_report()
    report("b", 12)
    expect run_command("promote g a") == refusal("a already leads")
    expect run_command("promote g a --force") == CommandResult { stdout: "the mark is now 12\n" }
    expect log_of(1)[2..] == ["the operator lowered the mark from 1000000 to 12"]
    wait(5s)
    expect status().starts_with("term 1: a leads\nmark 12,") and standing("b") == "ready"
    expect Exec.signals.is_empty() and promotions() == "a1"
  })
}

test "forcing the leader leaves a mark that's still reported, and logs nothing" {
  with_group(probation_2s, () => {
    _ = start_with_wrong_report()
    log = read_file("g/log")
    expect run_command("promote g a --force")
      == CommandResult { stdout: "the mark is now 1000000\n" }
    expect read_file("g/log") == log
  })
}

test "however a leader was chosen, forcing it sets the mark to the furthest report and no more" {
  with_group("--max-gap 5 --settle 300ms", () => {
    _ = start_copy("a", 1, 10)
    _ = start_copy("b", 2, 10)
    c = start_copy("c", 3, 10)
    _ = run_command(each("status g", "promote g a", "promote g a --force"))
    wait(2s)
    report(each("a", "c"), 1_000_000)
    wait(500ms)
    (a_position, b_position) = each((3, 7), (30, 10))
    report("a", a_position)
    report("b", b_position)
    c.signal(:kill)
    wait(500ms)

    before = state_file()
    mark = max(a_position, b_position)
    expect run_command("promote g a --force").stdout == "the mark is now {mark}\n"
    wait(1s)
    expect state_file() == before.replace("1000000", "{mark}") and promotions() == "a1"
  })
}

test "the mark isn't lowered for a copy that's being promoted, or is stopping" {
  with_group(probation_2s, () => {
    is_promoting = each(false, true)
    if is_promoting { Exec.register("sh", Script { steps: [:sleep(20s)] }) }
    Exec.register("worker", stubborn_worker)
    a = start_with_wrong_report()
    report("b", 12)
    if not is_promoting { a.signal(:term) }
    wait(500ms)
    why = if is_promoting { "being promoted" } else { "stopping" }
    expect run_command("promote g a --force") == refusal("can't lower the mark for a: {why}")
    expect saved_state().mark == 1_000_000
  })
}
