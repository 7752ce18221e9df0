const usual = Plan { command: "true", pause: 1s, timeout: 1s, failure_limit: 3, grace: 2s }

// Check number n, counting from 0, ends at the age of n seconds.
fn results_of(passes: [Bool], plan: Plan = usual) -> Results {
  var results = Results(has_check: true)
  for second, has_passed in passes {
    if has_passed {
      results.note_pass(1s * second)
    } else {
      results.note_failure(1s * second, plan)
    }
  }

  results
}

// Takes a + for each pass, and a - for each failure.
fn after(marks: Str) -> Results { results_of(marks.bytes.map(mark => mark == '+')) }

test "the verdict is the latest check's, even in the grace" {
  expect after("").verdict == :awaited
  expect after(each("-", "------")).verdict == :never_passed
  expect after(each("+-", "-+----")).verdict == :failing
  expect after("+-+++").verdict == :passing(2s)
}

test "failures count once the grace is over, or a check has passed" {
  expect not after(each("----", "+--", "+--+--", "+---+")).is_unhealthy()
  expect after("-----").unhealthy_since == 4s
  expect after(each("+---", "+-----")).unhealthy_since == 3s
}

test "a worker is unhealthy just if its last few checks all failed, outside the grace" (
  passes: List<Bool>,
) {
  (limit, grace) = (each(1..=3), each(0, 2, 1000))
  plan = Plan { ..usual, failure_limit: limit, grace: 1s * grace }
  counted = passes[min(passes.find(true) else passes.size, grace)..]
  expect results_of(passes, plan).is_unhealthy()
    == (counted.size >= limit and not counted.last_items(limit).has(true))
}
