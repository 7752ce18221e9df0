// A link to a copy's folder, or a snapshot of it, isn't a copy and holds nothing up.
import io
import server/scenarios { read_file, run_command, start_command, wait }
import ../main { with_group }
import ../messages
import ../second_names { SecondName }
import ./helpers {
  by_hand, delete_by_hand, headline, log_of, probation_10s_settle_1s, promotions, report, restore,
  standing, start_copy, start_three, state_file, status, stop_copy, stubborn_worker,
  workers_started,
}

with scenarios
with messages

fn add_name(how: SecondName, target: Str, name: Str) { by_hand(() => how.make(target, name)) }

// The names that have a row in the status report, as in "a b".
fn listed() -> Text {
  status().lines()[4..].map(row => copy row.cut(' ').0).join(" ")
}

// Whose name a link or a snapshot is given. A retired copy is running in the backup.
type Namesake = nobody | retired_copy | restored_copy

test "a link to the leader's folder doesn't keep it from being succeeded" {
  with_group(probation_10s_settle_1s, () => {
    _ = start_three(100, 100)
    add_name(:link, "a", "primary")
    expect run_command("step-down g").exit_code == 0
    wait(2s)
    expect headline() == "term 2: b leads" and listed() == "a b c"
    expect log_of(2)[0].contains("after a stepped down on request")
    expect read_file("g/log") is some(log) and not log.contains("primary")
  })
}

test "a link to a standby's folder, or a snapshot of it, holds up no failover" {
  with_group(probation_10s_settle_1s, () => {
    [a, _, _] = start_three(100, 100)
    add_name(each(SecondName.all), "b", "replica")
    stop_copy(a)
    wait(2s)
    expect headline() == "term 2: b leads"
    expect log_of(2)[2..]
      == ["passed over c (rank 3, position 100): as caught up, but has a worse rank"]
  })
}

test "a copy whose own folder is a link takes over" {
  with_group(probation_10s_settle_1s, () => {
    a = start_copy("a", 1, 10)
    wait(2s)
    by_hand(() => io.make_folders("g/copies/disk2"))
    add_name(:link, "disk2", "b")
    _ = start_command("run g b --rank 2 --promote b -- worker b")
    wait(100ms)
    report("disk2", 10)
    stop_copy(a)
    wait(2s)
    expect headline() == "term 2: b leads" and listed() == "a b"
  })
}

test "beside a link, an election still waits for a copy that a restored state lacks" {
  with_group(probation_10s_settle_1s, () => {
    a = start_copy("a", 1, 10)
    _ = start_copy("c", 3, 9)
    wait(2s)
    backup = state_file()
    _ = start_copy("b", 2, 10)
    add_name(:link, "c", "replica")
    restore(backup)
    stop_copy(a)
    wait(2s)
    expect headline() == "term 2: b leads" and workers_started("b") == 1
    expect log_of(2)[2..] == ["passed over c (rank 3, position 9): less caught up"]
  })
}

test "whatever other name a copy's folder has, the best standby takes over as soon as ever" {
  set_time_limit(300s)
  with_group(probation_10s_settle_1s, () => {
    a = start_copy("a", 1, 10)
    _ = start_copy("b", 2, 10)
    _ = start_copy("c", 3, 9)
    wait(2s)
    namesake = each(Namesake.all)
    var backup = ""
    if namesake is not :nobody {
      retired = start_copy("x", 0, 10)
      backup = state_file()
      stop_copy(retired)
      delete_by_hand("g/copies/x")
    }

    add_name(each(SecondName.all), each("a", "b", "c"), "x")
    if namesake is :restored_copy { restore(backup) }
    if each(false, true) { stop_copy(a) } else { expect run_command("step-down g").exit_code == 0 }
    wait(2s)
    expect promotions() == "a1 b2"
    if namesake is :nobody {
      expect listed() == "a b c" and log_of(2).size == 3
    } else {
      expect standing("x") == "not running"
    }
  })
}

test "a second name holds up no failover while its copy is stopping, or is back with another rank" {
  with_group(probation_10s_settle_1s, () => {
    is_stubborn = each(false, true)
    if is_stubborn { Exec.register("worker", stubborn_worker, ["c"]) }
    [a, _, c] = start_three(100, 100)
    add_name(each(SecondName.all), "c", "spare")
    c.signal(:term)
    wait(100ms)
    if not is_stubborn { _ = start_copy("c", 4, 100) }
    stop_copy(a)
    wait(2s)
    expect promotions() == "a1 b2"
  })
}

test "a leader whose folder is replaced by another copy's is succeeded" {
  with_group(probation_10s_settle_1s, () => {
    [a, _, _] = start_three(100, 100)
    a.signal(:kill)
    delete_by_hand("g/copies/a")
    add_name(each(SecondName.all), each("b", "c"), "a")
    wait(2s)
    expect promotions() == "a1 b2" and standing("a") == "not running"
  })
}
