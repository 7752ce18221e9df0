// The look at every copy that each turn starts with, and the words that claims use for what it saw.
part of folder

pub data Survey { state: State, candidates: List<Candidate> }

// A copy whose name now leads to another copy's files is down, as if its folder had been deleted.
fn Folder.look_at(self, name: Name) -> Sighting {
  claim if succeeds {
    last CopyFolder.look returned seen
      and (result == seen
        or (result == Sighting { ..seen, health: :down }
          and seen.owner is some(owner)
          and owner != name
          and last Folder.have_one_lock(_, one, other) returned true
          and one == name
          and other == owner))
  }

  seen = @copy_folder(name).look()
  if @has_owners_lock(name, seen.owner) { Sighting { ..seen, health: :down } } else { seen }
}

pub spec fn was_looked_at(name: Name) -> Bool {
  any Folder.look_at(_, looked) returned _ { looked == name }
}

// Whether the copy has been seen to be up, and to have stayed up for this long.
pub spec fn was_seen_up(name: Name, time: Duration) -> Bool {
  any Folder.look_at(_, looked) returned seen {
    looked == name and seen.health is :up and seen.up_for >= time
  }
}

// Whether the copy has been seen to be neither suspect nor tried, and to have gone through the
// probation with no silence and no failed check.
pub spec fn was_seen_deserving(name: Name, probation: Duration) -> Bool {
  any Folder.look_at(_, looked) returned seen {
    looked == name
      and not seen.is_suspect
      and not seen.has_had_try
      and seen.up_for - seen.silent_until >= probation
      and (seen.verdict is :unchecked
        or (seen.verdict is :passing(since) and seen.up_for - since >= probation))
  }
}

// Whether no position that has been read is beyond this one.
pub spec fn covers_what_was_read(mark: Int) -> Bool {
  every Folder.look_at(_, _) returned seen { (seen.position else 0) <= mark }
}

// Whether each position that has been read is some candidate's.
spec fn has_what_was_read(candidates: [Candidate]) -> Bool {
  every Folder.look_at(_, _) returned seen {
    any candidate in candidates { candidate.seen.position == seen.position }
  }
}

// Whether a candidate that's up is described as it was seen in its own folder.
spec fn is_as_seen(candidate: Candidate) -> Bool {
  candidate.seen.health is not :up
    or any Folder.look_at(_, name) returned seen {
      name == candidate.name and seen == candidate.seen
    }
}

spec fn is_as_recorded(candidate: Candidate, state: State) -> Bool {
  state.members.get(candidate.name) is some(member)
    and candidate.rank == member.rank
    and candidate.crashes == member.crashes
    and (candidate.seen.health is not :up or member.is_running)
}

// A survey decides nothing. It can only empty the seat, or have a request lapse.
spec fn keeps_decisions(was: State, now: State) -> Bool {
  now.policy == was.policy
    and now.term == was.term
    and (now.is_seat_watched() or not was.is_seat_watched())
    and now.grounds == was.grounds
    and (now.seat == was.seat or now.seat is :vacant(_))
    and (now.request == was.request or now.request is none)
}

// Looks at every copy, raises the mark, and notices the copies that have vanished.
fn Folder.survey(self, take state: State) -> Survey {
  claim if succeeds {
    covers_what_was_read(result.state.mark) and result.state.mark >= old state.mark
  }

  claim if succeeds { keeps_decisions(old state, result.state) }

  // A copy only loses its seat here once its presence lock has been found free, or to be another's.
  claim before State.end_run(_, gone, _) {
    any Folder.look_at(_, looked) returned seen { looked == gone and seen.health is :down }
      or any Folder.is_present(_, asked) returned false { asked == gone }
  }

  claim before State.note_uptime(_, name, up_for) { was_seen_up(name, up_for) }

  // The leader is always looked at, even if it has died, or else there's no survey.
  claim if succeeds and (old state).holder() is some(leader) and (old state).is_running(leader) {
    was_looked_at(leader)
  }

  claim if succeeds { has_what_was_read(result.candidates) }

  // Every copy in the group is a candidate, and is described truly.
  claim if succeeds {
    every name, _ in result.state.members {
      any candidate in result.candidates { candidate.name == name }
    }
  }

  claim if succeeds {
    every candidate in result.candidates {
      is_as_seen(candidate) and is_as_recorded(candidate, result.state)
    }
  }

  var candidates = List<Candidate>()
  members = copy state.members
  for name, member in members {
    invariant covers_what_was_read(state.mark) and state.mark >= old state.mark
    invariant has_what_was_read(candidates)
    invariant keeps_decisions(old state, state)
    invariant every candidate in candidates { is_as_seen(candidate) }
    invariant every known: Name { state.members.has(known) == members.has(known) }
    invariant every known, was in members {
      not _rest.has(known) or state.members.get(known) == was
    }

    invariant every known, _ in members {
      _rest.has(known) or any candidate in candidates { candidate.name == known }
    }

    invariant every candidate in candidates {
      not _rest.has(candidate.name) and is_as_recorded(candidate, state)
    }

    invariant if (old state).holder() is some(leader) and (old state).is_running(leader) {
      if _rest.has(leader) { state.holder() == leader } else { was_looked_at(leader) }
    }

    var seen = Sighting { health: :down }
    if member.is_running {
      seen = @look_at(name) catch e {
        // One standby's bad file mustn't stop an election, but the mark depends on the leader's.
        if state.holder() == name { fail e }
        is_present = @is_present(name) catch _ { true }
        Sighting { health: if is_present { :unresponsive } else { :down } }
      }

      if seen.position is some(position) { state.note_position(position) }
      if seen.health is :up { state.note_uptime(name, seen.up_for) }
      if seen.health is :down { state.end_run(name, :vanished) }
    }

    candidates.push(Candidate { name, rank: member.rank, crashes: state.crashes_of(name), seen })
  }

  Survey { state, candidates: candidates.sorted_by(candidate => candidate.name[..]) }
}
