// Why a step wasn't taken. Most of these mean that another tab got there first.
import ./assessment { Hold }
import ./billets { Billet }
import ./instruments { Name }

// `billet_changed` means that a billet isn't as she saw it. Its `now` is none if it was removed or
// renamed.
pub type Refusal =
  | blank_name
  | instrument_name_taken
  | renamed(now: Name)
  | instrument_gone
  | instrument_changed
  | last_instrument
  | choice_changed
  | billet_name_taken
  | billet_changed(now: Billet?)
  | tie_changed
  | tied(Hold)
  | unqualified
  | workshop_changed
