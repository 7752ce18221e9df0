// These tests run the real main on a simulated machine. The scripts in test/ use real processes.
import server/scenarios { CommandResult, check_all_or_nothing, read_file, run_command, write_file }

// Runs a scene on a machine that has a group in the folder g.
fn with_group(settings: Str, scene: fn()) {
  scenarios.run(main, autostart: false, () => {
    expect run_command("init g {settings}") == CommandResult {}
    scene()
  })
}

fn status() -> Text { run_command("status g").stdout }

fn refusal(message: Str) -> CommandResult {
  CommandResult { exit_code: 1, stderr: "standby: {message}\n" }
}

test "init makes a group, and a second init replaces its settings" with scenarios {
  with_group("--max-gap 10", () => {
    expect status() == "term 0: nobody has led yet\nmark 0, allowed gap 10\n"
    expect run_command("init g --max-gap 5") == CommandResult {}
    expect status() == "term 0: nobody has led yet\nmark 0, allowed gap 5\n"
  })
}

test "whatever fails during init, the settings are the old ones or the new" with scenarios {
  with_group("--max-gap 10", () => check_all_or_nothing("init g --max-gap 5", reads: ["status g"]))
}

test "a wrong command line, or a folder with no group, is refused" with scenarios {
  with_group("--max-gap 10", () => {
    expect run_command("init h").exit_code == 2
    expect run_command("init h --max-gap -1").exit_code == 2
    expect run_command("status h")
      == refusal("there's no group in that folder; make one with `standby init`")
  })
}

test "a damaged state isn't replaced, since its terms would start again" with scenarios {
  with_group("--max-gap 10", () => {
    write_file("g/state.json", "oops")
    result = run_command(each("init g --max-gap 5", "status g"))
    expect result.exit_code == 1 and result.stderr.contains("state.json can't be read")
    expect read_file("g/state.json") == "oops"
  })
}
