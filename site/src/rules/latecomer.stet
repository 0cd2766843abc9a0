// A guest who's still to come, and what the host has arranged for them.
import fields
import json { Json }
import ./guest { Seat }
import ./neighbors { Neighbor }

pub data Latecomer { who: Neighbor, at: Int, kept_seat: Seat? = none }
pub Latecomer is fields.Fields

// The moves that are made from the list.
pub type Plan = keep_seat(Neighbor, Seat) | give_up_seat(Neighbor)
pub Plan is Json
