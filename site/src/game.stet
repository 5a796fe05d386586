// The state of play, and all that the player can do to it.
import ./rules/courtyards
import ./rules/round { Round }

pub var round = Round(courtyards.all[0])
