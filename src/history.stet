// Reads the log back, to find how far the terms have got. wording.stet writes its lines.
import io
import time
import ./state { Term }

// Several times the longest line that this program writes, which has three names in it.
const block_bytes = 4096

// Returns the term of the last whole line that has one, or else 0. The log is read from its end, so
// its length doesn't matter.
pub fn last_term(log: Path) -> Term {
  file = io.open(log) catch io.Error { reason: :missing, .. } { return 0 }
  if file.stat().kind is not :file { return 0 }

  var end: Int = file.size()
  loop {
    start = max(end - block_bytes, 0)
    block = file.read_exact(start, end - start) else fail file.error(:changed)
    if start == 0 { return last_term_in(block) else 0 }

    // The first line may have begun earlier, so it's left for the next block, unless it fills this.
    first = min(block.find_or_end('\n') + 1, block.size)
    if last_term_in(block[first..]) is some(term) { return term }
    end = if first < block.size { start + first } else { start }
  }
}

// A line that doesn't end was torn, and no promotion command ran on the strength of it.
fn last_term_in(lines: [u8]) -> Term? {
  whole = lines[..try lines.find_last('\n')]
  whole.split('\n').filter_map(line => term_of(line)).last()
}

fn term_of(line: [u8]) -> Term? {
  (stamp, some(rest)) = line.cut_bytes(" term ") else return none
  (digits, some(_)) = rest.cut(':') else return none
  if time.parse(stamp) is none { return none }
  Term.of(try digits.to_int())
}
