// The text of the status report.
import ./state { Departure, Ending, State }

pub fn ending(how: Ending) -> Text {
  match how {
    :finished => "finished"
    :stopped => "was stopped"
    :exited(code) => "crashed with exit code {code}"
    :killed(signal) => "was killed by signal {signal}"
    :promotion_failed => "failed its promotion"
    :vanished => "vanished"
  }
}

fn seat(state: State) -> Text {
  match state.seat {
    :led(name) => "{name} leads"
    :promoting(name) => "{name} is being promoted"
    :vacant(none) => "nobody has led yet"
    :vacant(some(last)) => "nobody leads since {last.name} {ending(last.ending)}"
  }
}

pub fn status(state: State) -> Text {
  "term {state.term}: {seat(state)}\nmark {state.mark}, allowed gap {state.policy.max_gap}\n"
}
