// What one copy shows the others, in the folder copies/NAME:
//
//   presence.lock  locked for as long as its wrapper, or anything that the wrapper started, lives
//   position       written by its worker
//   card.json      written by its wrapper, several times a second
//   tried          made by a leader that steps down for it, and removed by its own wrapper
import io
import json { Json }
import time
import unix
import ./checks { Verdict }
import ./election { Health, Name, Rank, Sighting }
import ./policy { Position }

// A wrapper that holds its lock but publishes nothing for this long is taken to be frozen.
const max_silence = 5s

// After a stall this long, a card that was already a tick and a turn old may pass for frozen.
const long_stall = 3.5s

// Enough for every wrapper that was held up to publish again.
const recovery = 1s

// Far more than any position needs.
const max_report_bytes = 4096

// The time since boot, which all processes agree on, and which doesn't jump when the date is set.
pub fn uptime() -> Duration { Process.read_clock(:since_boot) / 1000 * 1us }

// Wrappers from other builds read this too, so it's kept apart from the Sighting that `look` makes
// of it.
pub data Card {
  started: time.Milliseconds,  // the uptime at which the worker started
  written: time.Milliseconds,  // the uptime at which this was written
  position: Position? = none,  // the worker's last good report
  is_stopping: Bool = false,
  is_suspect: Bool = false,
  verdict: Verdict = :unchecked,
  silent_until: time.Milliseconds = 0s,  // the worker's age when the wrapper's last silence ended
  rank: Rank? = none,  // none from an older build, which doesn't notice a restored state
  // whose card this is, whatever name it's reached by. None from an older build.
  name: Name? = none,
}

Card is Json

// Notices when this wrapper's own ticks have stalled, as by a hung disk or a paused machine. The
// others may have stalled too, so their silence means nothing until they've had time to recover.
pub type TickStallDetector { last_beat: Duration, steady_from: Duration }

pub fn TickStallDetector.new(now: Duration) -> TickStallDetector {
  TickStallDetector { last_beat: now, steady_from: now }
}

pub fn TickStallDetector.beat(edit self, now: Duration) {
  if now - @last_beat >= long_stall { @steady_from = now + recovery }
  @last_beat = now
}

pub fn TickStallDetector.is_steady(self) -> Bool { @last_beat >= @steady_from }

// Notices when this wrapper's cards have stopped for long enough that it was taken to be frozen.
// Its probation starts again when such a silence ends.
pub type CardSilenceDetector { last_card: Duration, pub readonly last_ended: Duration }

pub fn CardSilenceDetector.new(now: Duration) -> CardSilenceDetector {
  CardSilenceDetector { last_card: now, last_ended: now }
}

pub fn CardSilenceDetector.note_time(edit self, now: Duration) {
  if is_silent(@last_card, now) { @last_ended = now }
}

// The others only saw this card from `now`, which is well after it was `written` if the disk is
// slow.
pub fn CardSilenceDetector.note_card(edit self, written: Duration, now: Duration) {
  @note_time(now)
  @last_card = written
}

fn is_silent(last_card: Duration, now: Duration) -> Bool { now - last_card > max_silence }

// What's in the position file. It's `blank` for a moment whenever a worker rewrites it in place.
pub type Report = at(Position) | blank | garbled

pub type CopyFolder { path: Path }

pub fn CopyFolder.new(path: Path) -> CopyFolder { CopyFolder { path } }

pub fn CopyFolder.lock_file(self) -> Path { "{@path}/presence.lock" }
fn CopyFolder.position_file(self) -> Path { "{@path}/position" }
fn CopyFolder.card_file(self) -> Path { "{@path}/card.json" }
fn CopyFolder.try_file(self) -> Path { "{@path}/tried" }

// Returns the presence file, not yet locked.
pub fn CopyFolder.create(self) -> io.File {
  io.make_folders(@path)
  io.open_to_write(@lock_file())
}

// Does nothing if the folder has been deleted by hand.
pub fn CopyFolder.move_to(self, place: Path) {
  if io.exists(@path) { io.rename(@path, place) }
}

// Removes the last worker's report, which says nothing about the next one. Returns the file's
// absolute path, since a worker may change its folder.
pub fn CopyFolder.prepare_position_file(self) -> Text {
  io.remove(@position_file())
  "{io.real_path(@path)}/position"
}

// A card isn't synced, as it means nothing once its wrapper is gone.
pub fn CopyFolder.publish(self, card: Card) {
  io.save(@card_file(), json.encode(card), durable: false)
}

// A favorite's try lasts no longer than its wrapper, so this isn't synced either. It's kept out of
// the state, so that a restore neither uses one up nor gives one back.
pub fn CopyFolder.use_try(self) { io.save(@try_file(), "", durable: false) }

pub fn CopyFolder.renew_try(self) { io.remove(@try_file(), durable: false) }

pub fn CopyFolder.report(self) -> Report {
  bytes = io.read(@position_file(), max_report_bytes) catch e {
    if e.reason is :missing | :changed { return :blank }
    if e.reason is :too_large { return :garbled }
    fail e
  }

  parse_report(bytes)
}

fn parse_report(bytes: [u8]) -> Report {
  if bytes.trim().is_empty() { return :blank }
  number = bytes.trim().to_int() else return :garbled
  :at(Position.of(number) else return :garbled)
}

pub fn CopyFolder.look(self) -> Sighting {
  // The lock is tried first, so that a copy that's found to be down has made its last report.
  claim before CopyFolder.report(_) { is_locked returned _ }
  claim if succeeds { (result.health is :down) == (last is_locked returned false) }
  claim if succeeds {
    last CopyFolder.report returned report
      and (report is not :at(position) or result.position == position)
  }

  is_present = is_locked(@lock_file())
  card = @card()
  Sighting {
    health: if is_present { health_of(card, uptime()) } else { :down },
    owner: card?.name,
    position: if @report() is :at(position) { position } else { card?.position },
    // A frozen wrapper can't vouch for its worker, so this only counts up to its last card.
    up_for: if card is some(last) { last.written - last.started } else { 0s },
    silent_until: card?.silent_until else 0s,
    is_suspect: card?.is_suspect == true,
    has_had_try: io.exists(@try_file()),
    verdict: card?.verdict else :unchecked,
  }
}

pub fn CopyFolder.card_if_up(self) -> Card? {
  card = try @card()
  if health_of(card, uptime()) is :up and is_locked(@lock_file()) { card } else { none }
}

// Returns none if the card is missing, or was torn by a power cut.
fn CopyFolder.card(self) -> Card? {
  bytes = io.read(@card_file()) catch io.Error { reason: :missing, .. } { return none }
  json.try_decode<Card>(try bytes.utf8())
}

fn health_of(published: Card?, now: Duration) -> Health {
  card = published else return :unresponsive
  if card.is_stopping { return :stopping }
  if is_silent(card.written, now) { :unresponsive } else { :up }
}

// Whether someone holds the file's lock for all of `wait`. The test takes a shared lock, so two
// tests don't see each other.
pub fn is_locked(path: Path, wait: Duration = 0s) -> Bool {
  file = io.open(path) catch io.Error { reason: :missing, .. } { return false }
  file.lock(wait, shared: true) catch io.Error { reason: :busy, .. } { return true }
  false
}

test "a report is one number that isn't negative" {
  expect parse_report(each("42", "42\n", " 42\r\n")) == :at(42)
  expect parse_report("9223372036854775807") == :at(Int.max_value())
  expect parse_report(each("", "\n")) == :blank
  expect parse_report(each("-1", "4 2", "1.5", "soon", "9223372036854775808")) == :garbled
}

test "a wrapper is unresponsive after five seconds of silence" {
  expect health_of(Card { started: 0s, written: 10s }, 15s) == :up
  expect health_of(Card { started: 0s, written: 10s }, 15.1s) == :unresponsive
  expect health_of(none, 15s) == :unresponsive
}

test "a wrapper notices any silence of its own that the others could have seen" {
  var silences = CardSilenceDetector(0s)
  silences.note_card(3s, 5s)
  expect silences.last_ended == 0s
  silences.note_card(6s, 8.1s)  // The last card was over five seconds old before this one showed.
  expect silences.last_ended == 8.1s
  silences.note_time(11.1s)
  expect silences.last_ended == 11.1s
}
