const usual = Plan { command: "true", pause: 1s, timeout: 1s, failure_limit: 3, grace: 2s }

// Check number n, counting from 0, ends at the age of n seconds.
fn results_of(passes: [Bool], plan: Plan = usual) -> Results {
  var results = Results(has_check: true)
  for second, has_passed in passes {
    if has_passed {
      results.note_pass(1s * second)
    } else {
      results.note_failure(1s * second, 1s * second, plan)
    }
  }

  results
}

// Takes a + for each pass, and a - for each failure.
fn after(marks: Str) -> Results { results_of(marks.bytes.map(mark => mark == '+')) }

test "the verdict is the latest check's, even in the grace" {
  expect after("").verdict == :awaited
  expect after(each("-", "------")).verdict == :never_passed
  expect after(each("+-", "-+----")).verdict == :failing
  expect after("+-+++").verdict == :passing(2s)
}

test "failures count once the grace is over, or a check has passed" {
  expect not after(each("----", "+--", "+--+--", "+---+")).is_unhealthy()
  expect after("-----").unhealthy_since == 4s
  expect after(each("+---", "+-----")).unhealthy_since == 3s
}

test "a worker is unhealthy just if its last few checks all failed, outside the grace" (
  passes: List<Bool>,
) {
  (limit, grace) = (each(1..=3), each(0, 2, 1000))
  plan = Plan { ..usual, failure_limit: limit, grace: 1s * grace }
  counted = passes[min(passes.find(true) else passes.size, grace)..]
  expect results_of(passes, plan).is_unhealthy()
    == (counted.size >= limit and not counted.last_items(limit).has(true))
}

// Takes an event for each second. A check starts at ( and passes at + or fails at -, and one
// failure is enough. A look finds another copy fit at F, and none at n.
fn is_owed_after(events: Str) -> Bool {
  plan = Plan { ..usual, failure_limit: 1, grace: 0s }
  var results = Results(has_check: true), reprieve = Reprieve(), began = 0s
  for second, event in events.bytes {
    age = 1s * second
    match event {
      '(' => began = age
      '+' => results.note_pass(age)
      '-' => results.note_failure(began, age, plan)
      else => reprieve.note_look(age, event == 'F', results)
    }
  }

  reprieve.is_owed
}

test "a leader is only owed a check in a spell in which it was kept" {
  expect is_owed_after(each("(-nF", "(-nF(-n(+(-nF"))
  expect not is_owed_after(each("n(-F", "(-n(+n", "(-n(+(-F"))
}

test "the check that's owed is one that starts between two looks that find another copy fit" {
  expect is_owed_after(each("(-nF(F", "(-n(F-F", "(-nFn(-F", "(-nF(-nF", "(-nF(nF-F"))
  expect not is_owed_after(each("(-nF(-F", "(-n(F-(-F", "(-nF(FnFnF-F", "(-nF(Fn-n(-nF"))
}

test "a check is owed just as a reading of the whole spell says" (steps: List<u8>) {
  var events = "(-n", is_checking = false
  for step in steps {
    if step % 2 == 0 {
      events.add(if is_checking { "-" } else { "(" })
      is_checking = not is_checking
      continue
    }

    events.add(if step % 3 == 0 { "n" } else { "F" })
    var has_had_check = false
    for at, event in events.bytes {
      (past, rest) = (events.bytes[..at], events.bytes[at..])
      if event == '('
          and rest.has('-')
          and past.last_where(look => look.is_letter()) == 'F'
          and rest.first_where(look => look.is_letter()) == 'F' {
        has_had_check = true
      }
    }

    expect is_owed_after(events) == not has_had_check
  }
}
