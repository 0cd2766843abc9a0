// A guest who's still to come, and what the host has arranged for them.
import fields
import json { Json }
import ./guest { Seat }
import ./neighbors { Neighbor }

pub const errands_an_afternoon = 3
pub const errand_minutes = 10
pub const shift_minutes = 10

// A guest's old time and their new one both have to be at least this many minutes away.
pub const least_notice = 5

pub data Latecomer { who: Neighbor, at: Int, kept_seat: Seat? = none, was_asked: Bool = false }
pub Latecomer is fields.Fields

pub type Shift = sooner | later
pub Shift is Json

pub fn Latecomer.time_if_asked(self, shift: Shift) -> Int {
  if shift is :sooner { @at - shift_minutes } else { @at + shift_minutes }
}

// The host's nephew, who takes word to them.
pub data Nephew { errands_left: Int = errands_an_afternoon, back_at: Int }

// The moves that are made from the list.
pub type Plan = keep_seat(Neighbor, Seat) | give_up_seat(Neighbor) | send_word(Neighbor, Shift)
pub Plan is Json
