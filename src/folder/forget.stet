// The `forget` command.
part of folder

// How long `forget` waits for the log. It has the folder locked, so this is well short of
// lock_wait.
const log_wait = 2s

// Takes a retired copy out of the group, and removes its folder.
pub fn Folder.forget(self, name: Name) {
  // The harm: a command that's refused has logged or removed something.
  claim if fails Refusal(_) or fails Problem(_) {
    not has_logged_or_moved() and io.remove_tree never called
  }

  claim never uses programs
  claim never uses files except [
    files.read,
    io.lock,
    presence.is_locked,
    Folder.save,
    io.append_lines,
    io.rename,
    io.remove_tree,
  ]

  _ = presence.is_locked(@copy_folder(name).lock_file(), renewal_wait)  // It may have just stopped.
  aside: Path = "{@path}/copies/.forgotten-{Random.below(Int.max_value())}"
  deadline = Clock.monotonic() + lock_wait
  while not @take_out(name, aside) {
    if Clock.monotonic() >= deadline or tasks.sleep(100ms) is not :woke {
      fail Problem.unlogged_election
    }
  }

  // This is outside the turn since it can take any time, and a wrapper that's kept waiting exits.
  io.remove_tree(aside)
}

spec fn has_logged_or_moved() -> Bool { io.append_lines called or io.rename called }

// Forgets the copy, and moves its folder aside. Returns false if that has to wait.
fn Folder.take_out(self, name: Name, aside: Path) -> Bool {
  claim if fails Refusal(_) or fails Problem(_) or (succeeds and not result) {
    not has_logged_or_moved()
  }

  // Until its line is in the log, it only saves what any turn would.
  claim before Folder.save(_, now) {
    io.append_lines returned _ or (last Folder.survey returned found and now == found.state)
  }

  // The harm: a running copy loses its folder, and with it its lock.
  claim before CopyFolder.move_to(moved, _) {
    moved == @copy_folder(name) and any Folder.is_present(_, asked) returned false { asked == name }
  }

  // The harm: a position is lost before the mark has it.
  claim before CopyFolder.move_to(_, _) {
    last Folder.save(_, saved) returned _ and covers_what_was_read(saved.mark)
  }

  // The harm: a winner takes this line to mean that its term has been given out already.
  claim before io.append_lines(_, _, _, _) {
    last Folder.survey returned found
      and (found.state.seat is not :promoting(_)
        or (last history.last_term returned logged and logged >= found.state.term))
  }

  // The harm: the leader loses its seat, or is given a reason to leave it.
  claim before Folder.save(_, now) {
    last Folder.survey returned found
      and now.seat == found.state.seat
      and keeps_decisions(found.state, now)
  }

  @decide((edit state, _) => {
    if @holds_a_lock(name, state) { fail Refusal.still_running(name) }
    var without = copy state
    without.forget(name)

    // A winner that finds its term in the log before its own lines gives up, and stops its worker.
    if state.seat is :promoting(_) and @last_logged_term() < state.term { return false }

    // A vanished copy's last report has to be in the saved mark before its folder goes. The copy
    // itself is only saved as forgotten after that, so a command that's cut short can be run again.
    @save(state)
    @add_to_log(wording.forgotten_copy(state.term, name, Clock.now()), log_wait)
    @copy_folder(name).move_to(aside)
    state = without
    true
  })
}

// If the last leader's folder has been deleted, only the leader's lock shows that it still lives.
fn Folder.holds_a_lock(self, name: Name, state: State) -> Bool {
  was_last_leader = state.seat is :vacant(some(last)) and last.name == name
  @is_present(name) or (was_last_leader and @is_leader_lock_held())
}
