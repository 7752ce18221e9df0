// A name in copies/ can lead to another copy's files, through a link or a `cp -al` snapshot. It
// then looks up, though no wrapper runs under it. Two callers ask whether a folder is really that
// copy's own, and they go by different evidence because a wrong answer costs them different things.
//
// - A survey frees the seat of a copy that it takes for a second name, so a mistake could leave two
//   copies active. It needs the lock to be another copy's as well as the card, since a card can be
//   copied into a live leader's folder. That's `has_owners_lock`.
// - An election only waits for a copy that it takes for a real one, but it would wait for ever for
//   a second name. It goes by the card alone where it can, since the other copy's lock file may
//   have been moved or replaced since a snapshot was made. That's `is_own_card`.
part of folder

// Whether the card under this name is another copy's, and is beside that copy's presence lock. An
// older build's card names no owner, and so never costs a copy its seat.
fn Folder.has_owners_lock(self, name: Name, card_owner: Name?) -> Bool {
  card_owner is some(owner) and owner != name and @have_one_lock(name, owner)
}

// Whether the card that was found under this name was written by a copy of this name.
fn Folder.is_own_card(self, name: Name, card: Card, state: State) -> Bool {
  if card.name is some(owner) { return owner == name }

  // An older build's card has no name, so it's taken for a known copy's if it's beside that one's
  // lock. Of two known copies, it's taken for the one that's running.
  is_known = state.members.has(name)
  not state.members.any((other, member) => {
    other != name and (member.is_running or not is_known) and @have_one_lock(name, other)
  })
}

fn Folder.have_one_lock(self, name: Name, other: Name) -> Bool {
  io.is_same_file(@copy_folder(name).lock_file(), @copy_folder(other).lock_file()) catch _ { false }
}
