// Which dialog is open, if any.
import ./calendar
import ./game

pub type Kind = departures | help

pub var shown: Kind? = none

pub fn open(kind: Kind) {
  game.step_away()
  calendar.check_date()
  @shown = kind
}

pub fn close() { @shown = none }
