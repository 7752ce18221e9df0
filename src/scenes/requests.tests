// The operator's `step-down` and `promote`. mark.tests has what `--force` does to the mark.
import server/scenarios { CommandResult, run_command, wait }
import ../main { with_group }
import ../messages
import ./helpers { headline, log_of, promotions, refusal, report, standing, start_three }

with scenarios
with messages

test "step-down hands the seat on, even from the best copy" {
  with_group("--max-gap 10", () => {
    _ = start_three(95, 97)
    expect run_command("step-down g") == CommandResult { stdout: "asked a to step down\n" }
    wait(1s)
    report("a", 100)
    wait(3s)
    expect headline() == "term 2: c leads" and standing("a") == "ready"
    expect log_of(2)[..2] == [
      "chose c (rank 3, position 97) after a stepped down on request; the mark is 100",
      "passed over a (rank 1, position 100): asked to step down",
    ]
  })
}

test "step-down is refused if there's no leader, or nobody to follow it" {
  with_group("--max-gap 10", () => {
    expect run_command("step-down g") == refusal("nobody leads")
    _ = start_three(89, 50)
    expect run_command("step-down g") == refusal("no other copy is fit to lead")
    wait(3s)
    expect headline() == "term 1: a leads"
  })
}

test "promote seats the named copy, and no favorite unseats it" {
  with_group("--max-gap 10 --probation 5s", () => {
    _ = start_three(100, 95)
    expect run_command("promote g c") == CommandResult { stdout: "asked for c to lead\n" }
    wait(20s)
    expect promotions() == "a1 c2"
    expect log_of(2)[0].starts_with("the operator named c (rank 3, position 95)")
    expect log_of(2)[2] == "passed over b (rank 2, position 100): the operator named another"
  })
}

test "no favorite unseats a leader that was forced" {
  with_group("--max-gap 10 --probation 5s", () => {
    _ = start_three(100, 50)
    expect run_command("promote g c --force").exit_code == 0
    wait(20s)
    expect headline() == "term 2: c leads" and standing("b") == "ready"
  })
}
