import sim
import ./election { Election, Sighting }
import ./policy { Policy }

test "a succession has one line for the winner, and one for each other copy" (
  others: List<Candidate>,
) {
  winner = Candidate { name: "winner", rank: 0, seen: Sighting { health: :up, position: 100 } }
  var candidates: List<Candidate> = []
  for index, other in others { candidates.push(Candidate { ..other, name: "copy{index}" }) }
  candidates.insert(Sim.below(candidates.size + 1), winner)
  election = Election {
    policy: Policy { max_gap: 10 },
    mark: 100,
    candidates,
    request: :promote("winner"),
  }

  won = Succession { term: 7, grounds: :named, predecessor: none, winner, election }

  text = succession(won, Moment.epoch())
  lines = text.lines()
  expect lines.size == others.size + 1 and lines[0].contains(" term 7: the operator named winner (")
  for index in 0..others.size {
    expect lines[index + 1].contains(" term 7: passed over copy{index} (")
  }
}
