// The command line. README.md says what each command does.
import cli
import io
import ./folder { Folder }
import ./policy { Policy, Position }
import ./wording

// Keeps exactly one of several copies of a worker active. The copies share the folder DIR.
type Action =
  | init(dir: cli.File, Init)  // make a group, or replace its settings
  | status(dir: cli.File)      // show who leads, and how each copy stands

data Init {
  max_gap: Position,  // how far behind a standby may be, and still be promoted automatically
}

Action is cli.Cli

fn perform(action: Action) {
  match action {
    :init(dir, options) => Folder(dir.path()).init(Policy { max_gap: options.max_gap })
    :status(dir) => {
      survey = Folder(dir.path()).look()
      io.write_stdout(wording.status(survey.state, survey.candidates))
    }
  }
}

fn main() -> u8 {
  action = cli.read<Action>("standby") catch e { return cli.report(e) }
  perform(action) catch e { return io.report(1, "standby: {e}") }
  0
}
