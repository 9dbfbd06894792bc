// The station waits while the help is open, and while the player is asked whether to leave it.
import ./game { Kind }

// `next` is the kind of game that the player has asked for.
pub type Reason = help | question(next: Kind)

pub var reason: Reason? = none

pub fn is_on() -> Bool { @reason is not none }

pub fn show_help() { @reason = :help }

pub fn ask_before(next: Kind) { @reason = :question(next) }

pub fn resume() { @reason = none }
