import ./election { Health, Sighting }

fn standby(name: Name, position: Position, health: Health = :up) -> Candidate {
  Candidate { name, rank: 1, seen: Sighting { health, position } }
}

// A group with an allowed gap of 10, in which a leads term 1 at position 100.
fn led_by_a() -> State {
  var state = State.new(Policy { max_gap: 10 })
  state.begin_run("a", 1)
  state.begin_run("b", 1)
  state.note_position(100)
  expect state.elect("a", [standby("a", 100), standby("b", 100)])?.term == 1
  state.confirm_promotion([])
  state
}

test "nobody is elected while the seat is held" {
  var state = led_by_a()
  expect state.elect("b", [standby("b", 200)]) is none
  state.end_run("b", :vanished)
  expect state.seat == :led("a") and not state.is_running("b")
}

test "the winner takes a vacant seat for the next term" {
  var state = led_by_a()
  state.end_run("a", :exited(3))
  candidates = [standby("b", 95), standby("c", 94)]
  expect state.elect("c", candidates) is none

  won = state.elect("b", candidates) else panic("b is the most caught up")
  expect won.term == 2 and won.predecessor == Departure { name: "a", ending: :exited(3) }
  expect state.seat == :promoting("b")
}

test "one failover after another doesn't add up to more than the allowed gap" {
  var state = led_by_a()
  state.end_run("a", :vanished)
  expect state.elect("b", [standby("b", 92), standby("c", 84)]) is not none
  state.confirm_promotion([])
  state.note_position(92)
  state.end_run("b", :vanished)
  expect state.elect("c", [standby("c", 84)]) is none
}

test "crashes add up across runs, until the copy has stayed up long enough" {
  var state = led_by_a()
  endings: List<Ending> = [
    :exited(1),
    :stopped,
    :killed(9),
    :finished,
    :promotion_failed,
    :vanished,
  ]
  for ending in endings {
    state.end_run("a", ending)
    state.begin_run("a", 1)
  }

  state.note_uptime("a", state.policy.forgiveness() - 1s)
  expect state.crashes_of("a") == 4 and state.crashes_of("b") == 0
  state.note_uptime("a", state.policy.forgiveness())
  expect state.crashes_of("a") == 0
}

test "a forced promotion lowers the mark, but only once it has succeeded" {
  var state = led_by_a()
  state.end_run("a", :vanished)
  state.request_promotion("b", true, [standby("b", 40)])
  expect state.elect("b", [standby("b", 50)])?.grounds == :forced(50)
  has_failed = each(false, true)
  if has_failed { state.end_run("b", :promotion_failed) }
  state.confirm_promotion([])
  expect state.mark == if has_failed { 100 } else { 50 }
}

test "a forced request lapses if its copy's worker ends first" {
  var state = led_by_a()
  state.end_run("a", :vanished)
  state.request_promotion("b", true, [standby("b", 50)])
  state.end_run("b", :stopped)
  state.begin_run("b", 1)
  expect state.elect("b", [standby("b", 0)]) is none
}

test "lowering the mark keeps a waiting request, and needs a leader that responds" {
  var state = led_by_a()
  state.request_promotion("b", true, [standby("b", 50)])
  frozen = standby("a", 40, :unresponsive)
  expect state.lower_mark("a", [frozen]) fails Refusal.cannot_lower_mark("a", :unresponsive)

  state.lower_mark("a", [standby("a", 40), standby("b", 50, :unresponsive)])
  expect state.mark == 50 and state.request == :force("b")
}
