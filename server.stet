// What a server does to the updates that it passes on.

part of tagalong

// For a server that only lets some people present. Returns what to pass on in place of `update`.
// `trusted` gathers what those people know of summonses. Each room has one, which starts empty.
pub fn vet(update: Update, may_present: Bool, edit trusted: History) -> Update {
  claim if may_present {
    identical(result, update)
      and history.includes(trusted, update.history)
      and history.includes(trusted, old trusted)
  } else {
    identical(trusted, old trusted)
      and identical(result.history, trusted)
      and result.state()?.role is not some(:presenting(_))
  }

  if may_present {
    history.hear(edit trusted, update)
    return update
  }

  // A false history could end a talk, and an empty one would hide a dead window's from its user.
  var vetted = Update { ..update, history: trusted }
  if edit vetted.presence is :here(state) and state.role is :presenting(_) { state.role = :free }
  vetted
}
