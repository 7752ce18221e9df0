fn up_at(position: Position?) -> Sighting { Sighting { health: :up, position } }

fn seen_as(name: Name, rank: Rank, seen: Sighting, crashes: Size = 0) -> Candidate {
  Candidate { name, rank, crashes, seen }
}

fn standby(name: Name, rank: Rank, position: Position?) -> Candidate {
  seen_as(name, rank, up_at(position))
}

// An election with a mark of 100 and an allowed gap of 10.
fn among(candidates: List<Candidate>) -> Election {
  Election { policy: Policy { max_gap: 10 }, mark: 100, candidates }
}

fn Election.winner_name(self) -> Text { @winner()?.name else "nobody" }

test "the most caught-up standby wins, then the best rank, then the first name" {
  election =
    among([standby("a", 1, 98), standby("b", 3, 99), standby("d", 2, 99), standby("c", 2, 99)])
  winner = election.winner() else panic("all four are fit")
  expect winner.name == "c"
  expect election.reason_against(election.candidates[0], winner) == :less_caught_up
  expect election.reason_against(election.candidates[1], winner) == :worse_rank
  expect election.reason_against(election.candidates[2], winner) == :later_name
}

test "a standby may be behind by the allowed gap, and no more" {
  expect among([standby("a", 1, 90)]).winner_name() == "a"
  expect among([standby("a", 1, 89)]).winner_name() == "nobody"
  expect among([]).objection(standby("a", 1, 89)) == :too_far_behind(11)
}

test "the gap is exact at the largest position" {
  election = Election { ..among([]), mark: Int.max_value() }
  expect election.objection(standby("a", 1, 0)) == :too_far_behind(Int.max_value())
  expect election.objection(standby("a", 1, Int.max_value())) is none
}

test "a copy that isn't up, or hasn't reported, doesn't win" {
  absent =
    seen_as("a", 1, Sighting { health: each(:stopping, :unresponsive, :down), position: 100 })
  expect among([absent, standby("b", 1, none), standby("c", 9, 90)]).winner_name() == "c"
}

test "nobody wins an empty election" { expect among([]).winner_name() == "nobody" }

// Each copy works out the winner for itself, so they all have to get the same answer.
test "the order of the candidates doesn't matter" (standings: List<(Bool, u8)>) {
  var candidates = List<Candidate>()
  for index, (is_preferred, lag) in standings {
    candidates.push(standby("copy{index}", if is_preferred { 1 } else { 2 }, 91 - Int(lag % 3)))
  }

  expect among(candidates).winner() == among(candidates.reversed()).winner()
}

test "a name can't leave the group's folder or break a line of the log" {
  expect Name.of(each("", "..", "a/b", "a b", "a\n")) is none
  expect Name.of("db-2_East") is not none
}

test "a copy that has crashed is passed over until it has stayed up through its backoff" {
  shaky = seen_as("a", 1, Sighting { ..up_at(100), up_for: 9s }, crashes: 2)
  expect among([]).objection(shaky) == :backing_off(2, 1s)
  expect among([shaky, standby("b", 2, 95)]).winner_name() == "b"
  expect among([shaky]).winner_name() == "nobody"

  steadier = Candidate { ..shaky, seen: Sighting { ..shaky.seen, up_for: 10s } }
  expect among([steadier, standby("b", 2, 95)]).winner_name() == "a"
}

const long_reign = Reign { name: "leader", rank: 2, led_for: 1h, recent_mark: 98 }

fn unseats(seen: Sighting, reign: Reign = long_reign, rank: Rank = 1, crashes: Size = 0) -> Bool {
  among([seen_as("a", rank, seen, crashes)]).challenger(reign) is not none
}

test "a favorite unseats the leader once both have been through the probation" {
  favorite = Sighting { ..up_at(98), up_for: 30s }
  expect unseats(favorite)
  expect not unseats(Sighting { ..favorite, up_for: 29.999s })
  expect unseats(favorite, Reign { ..long_reign, led_for: 30s })
  expect not unseats(favorite, Reign { ..long_reign, led_for: 29.999s })
}

test "nobody unseats the leader without a better rank, or while it's lagging or unfit" {
  favorite = Sighting { ..up_at(100), up_for: 1m }
  expect not unseats(favorite, rank: 2)
  expect not unseats(Sighting { ..favorite, position: 97 })
  expect not unseats(favorite, crashes: 5)
  expect not unseats(Sighting { ..favorite, has_had_try: true })
  expect not unseats(Sighting { ..favorite, health: :unresponsive })
}

test "a leader that stepped down only wins again if nobody else is fit" {
  election = Election {
    ..among([standby("a", 1, 100), standby("b", 2, each(89, 90))]),
    request: :step_down("a"),
  }

  expect election.winner_name()
    == if election.candidates[1].seen.position == 90 { "b" } else { "a" }
}

test "the operator's choice wins if it's fit, and force waives the gap and the backoff" {
  shaky = Candidate { ..standby("d", 4, 0), crashes: 9 }
  election = among([standby("a", 1, 100), standby("b", 2, 90), standby("c", 3, none), shaky])
  expect Election { ..election, request: :promote("b") }.winner_name() == "b"
  expect Election { ..election, request: :promote("d") }.winner_name() == "a"
  expect Election { ..election, request: :force("d") }.winner_name() == "d"
  expect Election { ..election, request: :force(each("c", "absent")) }.winner_name() == "a"
}

test "a suspect copy loses a tie whatever its rank, and ranks still part two suspects" {
  suspect = seen_as("a", each(1, 2, 3), Sighting { ..up_at(99), is_suspect: true })
  election = among([suspect, standby("b", 2, 99)])
  expect election.winner_name() == "b"
  expect election.reason_against(suspect, election.candidates[1]) == :suspect
  expect among([suspect]).winner_name() == "a"
  expect among([suspect, standby("b", 2, 98)]).winner_name() == "a"

  other = Candidate { ..suspect, name: "c", rank: 0 }
  expect among([suspect, other]).winner_name() == "c"
  expect among([suspect, other]).reason_against(suspect, other) == :worse_rank
}

test "a check's objections come after a missing position, and before the gap and the backoff" {
  (verdict, why) = each(
    (Verdict.awaited, Objection.no_check_passed),
    (:never_passed, :no_check_passed),
    (:failing, :failing_check),
  )
  sick = seen_as("a", 1, Sighting { ..up_at(0), verdict }, crashes: 9)
  expect among([]).objection(sick) == why
  unreported = Candidate { ..sick, seen: Sighting { ..sick.seen, position: none } }
  expect among([]).objection(unreported) == :no_position
  expect Election { ..among([sick]), request: :force("a") }.winner_name() == "a"
}

test "a favorite with a check has to have been passing for all of the probation" {
  favorite = Sighting { ..up_at(100), up_for: 1m }
  expect unseats(Sighting { ..favorite, verdict: :passing(30s) })
  verdict: Verdict = each(:passing(30.001s), :awaited, :never_passed, :failing)
  expect not unseats(Sighting { ..favorite, verdict })
}
