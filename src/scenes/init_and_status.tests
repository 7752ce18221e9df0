// Making a group, and reading how it stands.
import server/scenarios {
  CommandResult, check_all_or_nothing, check_concurrent, read_file, run_command, start_command,
  wait, write_file,
}
import ../main { with_group }
import ../messages
import ./helpers { refusal, start_copy, state_file, status }

with scenarios
with messages

test "init makes a group, and a second init replaces its settings" {
  with_group("--max-gap 10", () => {
    expect status() == "term 0: nobody has led yet\nmark 0, allowed gap 10\n"
    expect run_command("init g --max-gap 5") == CommandResult {}
    expect status() == "term 0: nobody has led yet\nmark 0, allowed gap 5\n"
  })
}

test "whatever fails during init, the settings are the old ones or the new" {
  with_group("--max-gap 10", () => check_all_or_nothing("init g --max-gap 5", reads: ["status g"]))
}

test "two operators who ask at once act as if one came after the other" {
  with_group("--max-gap 10", () => {
    // The first may be paused for longer than the second waits, which then gives up.
    check_concurrent("init g --max-gap 1", "init g --max-gap 2", reads: ["status g"], busy: [
      "a frozen process",
    ])
  })
}

test "a wrong command line, or a folder with no group, is refused" {
  with_group("--max-gap 10", () => {
    expect run_command("init h").exit_code == 2
    expect run_command("init h --max-gap -1").exit_code == 2
    expect run_command("status h")
      == refusal("there's no group in that folder; make one with `standby init`")
  })
}

test "a damaged state isn't replaced, since its terms would start again" {
  with_group("--max-gap 10", () => {
    write_file("g/state.json", "oops")
    result = run_command(each("init g --max-gap 5", "status g"))
    expect result.exit_code == 1 and result.stderr.contains("state.json can't be read")
    expect read_file("g/state.json") == "oops"
  })
}

test "a state with a count that can't rise is refused as damaged" {
  with_group("--max-gap 10", () => {
    start_copy("a", 1, 100).signal(:kill)
    (count, largest) = each(("term", Int.max_value()), ("crashes", 1 << 56))
    saved = state_file()
    write_file("g/state.json", saved.replace("\"{count}\": 0", "\"{count}\": {largest}"))
    b = start_copy("b", 1, 100)
    expect b.wait_for_exit(5s) == 1 and b.stderr().contains("state.json can't be read")
  })
}

// A thorough run also damages these samples.
test "status reads the files that a real group left behind" {
  with_group("--max-gap 10", () => {
    write_file(
      "g/state.json",
      [
        `{"policy":{"max_gap":5,"settle":0.5,"backoff":5000,"max_backoff":300000,"probation":30000},`,
        `"term":3,"mark":9,"seat":{"led":"a"},"grounds":{"forced":7},"request":{"step_down":"a"},`,
        `"members":{"a":{"rank":1,"is_running":true,"crashes":2}}}`,
      ].join("\n"),
    )
    write_file(
      "g/copies/a/card.json",
      `{"started":2631367.21,"written":2632901.009,"position":12,"is_stopping":false}`,
    )
    expect status() == """
      term 3: nobody leads since a vanished
      mark 12, allowed gap 5

      COPY  RANK  POSITION  CRASHES  STANDING
      a        1        12        3  not running

      """
  })
}

test "status shows each copy's rank and position" {
  with_group("--max-gap 10", () => {
    _ = start_copy("b", 2, 100)
    _ = start_copy("a", 1, 80)
    _ = start_command("run g c --promote true -- worker")
    wait(100ms)
    expect status() == """
      term 0: nobody has led yet
      mark 100, allowed gap 10

      COPY  RANK  POSITION  CRASHES  STANDING
      a        1        80        0  20 behind, which is over the allowed gap
      b        2       100        0  ready
      c      100         -        0  no position reported

      """
  })
}
