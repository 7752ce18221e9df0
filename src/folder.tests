import system { FakeDisk }
import tasks
import unix { FakeProcess }
import ./second_names { SecondName }

with Fs, Disk, FileInfo, FileControl = FakeDisk.new(), Process = FakeProcess.new()

fn new_group() -> Folder {
  group = Folder("g")
  group.init(Policy { max_gap: 10 })
  group
}

// Does what a wrapper does for a standby, and returns its presence lock.
fn Folder.add_copy(self, name: Name, report: Str) -> io.File {
  lock = @join(name)
  @copy_folder(name).publish(Card { started: 0s, written: presence.uptime(), position: 7 })
  @change((edit state, _) => state.begin_run(name, 1))
  io.save("g/copies/{name}/position", report)
  lock
}

test "a copy is up while it holds its presence lock, and its last report outlasts it" {
  group = new_group()
  lock = group.add_copy("a", "100")
  expect group.look().candidates[0].seen.health == :up

  io.save("g/copies/a/position", "120")
  lock.close()
  survey = group.look()
  expect survey.candidates[0].seen.health == :down and not survey.state.is_running("a")
  expect survey.state.mark == 120
}

test "the card stands in for a report that's blank or garbled" {
  group = new_group()
  _lock = group.add_copy("a", each("", "soon"))
  expect group.look().candidates[0].seen.position == 7
}

test "a name can only be in use once" {
  group = new_group()
  lock = group.add_copy("a", "100")
  expect group.join("a") fails Problem.name_in_use("a")

  lock.close()
  _again = group.join("a")
  expect not group.look().state.is_running("a")
}

test "an unreadable report rules a standby out, and stops the survey if it's the leader's" {
  group = new_group()
  _a = group.add_copy("a", "100")
  _b = group.add_copy("b", "100")
  _ = group.change((edit state, candidates) => state.elect("a", candidates))

  Fs.denied = ["g/copies/b/position"]
  expect group.look().candidates[1].seen.health == :unresponsive
  Fs.denied = ["g/copies/a/position"]
  expect group.look() fails io.Error { reason: :denied, .. }
}

test "a standby that died with an unreadable report can be started again" {
  group = new_group()
  group.add_copy("a", "100").close()
  Fs.denied = ["g/copies/a/position"]
  _again = group.join("a")
  expect group.load().crashes_of("a") == 1
}

type Damage = intact | removed | garbled | denied | made_a_folder

fn damage(file: Str, how: Damage) {
  path: Path = "g/copies/a/{file}"
  match how {
    :intact => {}
    :removed => io.remove(path)
    :garbled => io.save(path, "soon")
    :denied => Fs.denied.push("g/copies/a/{file}")
    :made_a_folder => {
      io.remove(path)
      io.make_folders(path)
    }
  }
}

test "whatever has become of its files, a standby is running just while its lock is held" {
  group = new_group()
  lock = group.add_copy("a", "100")
  for file in ["position", "card.json"] { damage(file, each(Damage.all)) }
  expect group.look().state.is_running("a")

  lock.close()
  survey = group.look()
  expect survey.candidates[0].seen.health == :down and not survey.state.is_running("a")
}

test "a frozen wrapper's copy gains no uptime, and keeps its seat" {
  group = new_group()
  _lock = group.add_copy("a", "100")
  _ = group.change((edit state, candidates) => state.elect("a", candidates))
  now = presence.uptime()
  group.copy_folder("a").publish(Card { started: now - 1h, written: now - 59m })

  survey = group.look()
  expect survey.candidates[0].seen.health == :unresponsive
    and survey.candidates[0].seen.up_for == 1m
  expect survey.state.holder() == "a" and survey.state.crashes_of("a") == 0
}

test "changes that are made at the same time are all kept" {
  group = new_group()
  names: List<Name> = ["a", "b", "c"]
  _ = simulate(only: [], () => {
    tasks.map(names, name => group.change((edit state, _) => state.begin_run(name, 1)))
  })

  expect group.look().state.members.size == 3
}

test "of several wrappers that join at once under one name, just one gets it" {
  group = new_group()
  has_joined = simulate(only: [], () => {
    tasks.map_index(3, _ => {
      _lock = group.join("a") catch Problem.name_in_use(_) { return false }
      _ = tasks.sleep(1m)
      true
    })
  })

  expect has_joined.count(each => each) == 1
}

test "a new wrapper doesn't hide that the last one of its name has vanished" {
  group = new_group()
  group.add_copy("a", "120").close()
  _again = group.join("a")
  state = group.load()
  expect state.mark == 120 and state.crashes_of("a") == 1
}

test "a log that's out of reach doesn't hide how things stand" {
  group = new_group()
  group.add_to_log("a note\n")
  Fs.denied = ["g/log"]
  expect group.look().state.term == 0
  expect group.last_logged_term() fails io.Error { reason: :denied, .. }
}

test "a copy that joins as its name is forgotten keeps its folder, or gets a new one" {
  group = new_group()
  group.add_copy("a", "100").close()
  var turn: io.Lock? = group.lock()
  (_, lock, was_forgotten) = simulate(only: [], () => {
    tasks.all(
      () => {
        _ = tasks.sleep(100ms)  // By now both of the others are waiting for a turn.
        _ = turn.take()
      },
      () => group.join("a"),
      () => {
        group.forget("a") catch Refusal.still_running(_) { return false }
        true
      },
    )
  })

  expect is_at(lock, group.copy_folder("a").lock_file())
  expect group.load().crashes_of("a") == if was_forgotten { 0 } else { 1 }
}

type Record = absent | stopped | with_another_rank | running

fn Folder.record(self, name: Name, how: Record) {
  @change((edit state, _) => {
    if how is not :absent {
      state.begin_run(name, if how is :running { 1 } else { 2 })
    }

    if how is :stopped { state.end_run(name, :stopped) }
  })
}

test "whatever other names a copy has, it's missing just if it's up and the state lacks it" {
  group = new_group()
  _lock = group.join("b")
  is_from_older_build = each(false, true)
  name: Name? = if is_from_older_build { none } else { "b" }
  card = Card { started: 0s, written: presence.uptime(), rank: 1, name }
  group.copy_folder("b").publish(card)
  other: Name = each("a", "c")
  each(SecondName.all).make("b", other)
  group.record(other, each(:absent, :stopped))

  record = each(Record.all)
  group.record("b", record)
  expect group.is_anyone_missing(group.load()) == (record is not :running)

  // A snapshot still shows it as up.
  group.record("b", :running)
  group.copy_folder("b").publish(Card { ..card, is_stopping: true })
  expect not group.is_anyone_missing(group.load())
}
