import system { FakeDisk }

with Fs, Disk, FileInfo, FileControl = FakeDisk.new()

fn entry(term: Int) -> Text { "2027-01-06T06:20:55.167Z term {term}: chose a\n" }

fn last_term_of(log: Str) -> Term {
  io.save("log", log)
  last_term("log")
}

test "a log that's missing or empty has no term" {
  expect last_term("log") == 0 and last_term_of("") == 0
}

test "wherever its last line is torn, the log has the term of the line before" {
  torn = entry(12).first_bytes(each(0..entry(12).size))
  expect last_term_of(entry(11) + torn) == 11 and last_term_of(torn) == 0
}

test "a note that mentions a term isn't an entry" {
  expect last_term_of(entry(3) + "see term 9: it was slow\n") == 3
}

test "the last entry is found wherever the blocks fall, whatever comes after it" {
  filler = each("x", "\n").repeat(each(1, 2) * block_bytes - each(0..50))
  expect last_term_of(entry(11) + entry(12) + filler + each("", "\n")) == 12
}

test "a log of entries and other lines has its last entry's term" (lines: List<(Bool, u8)>) {
  var log = "", expected = 0
  for (is_entry, number) in lines {
    log.add(if is_entry { entry(number) } else { "x".repeat(Int(number) * 40) + "\n" })
    if is_entry { expected = number }
  }

  expect last_term_of(log) == expected
}
