// How the magnet came to be moving as it is, which decides what that counts for.
import ./hold { Hold }

pub table Launch | is_trial: Bool | counts_for_goals: Bool {
  // By the orange button, its key or Saw for me. Only a trial writes an entry.
  by_player      | true           | true
  // The page's own, as an experiment is first opened.
  opening        | false          | true
  // The demo's, or a link's.
  for_show       | false          | false
}

pub type Flight =
  | launched(Launch)
  | held(Hold)
  // By the demo's hand.
  | held_for_show
  | let_go
  // The metal has been changed since the magnet set off.
  | disturbed

pub fn Flight.counts_for_goals(self) -> Bool {
  match self {
    :launched(launch) => launch.counts_for_goals
    :held_for_show => false
    :held(_) | :let_go | :disturbed => true
  }
}

// Whether the magnet is loose, and nothing has changed since it set off.
pub fn Flight.is_undisturbed(self) -> Bool { self is :launched(_) | :let_go }

// A hold goes on, whatever is done to the metal.
pub fn Flight.disturb(edit self) {
  if @is_undisturbed() { self = :disturbed }
}
