// Tea is poured from the host's own glass, which nobody drinks from, down into a guest's. The
// higher it falls the more it foams, until it splashes. Heights are percentages of an arm's reach.
import ./tea { Foam }

pub const thin_from = 30
pub const thick_from = 62
pub const splash_from = 90
pub const full_reach = 100

pub fn foam_from(height: Int) -> Foam {
  if height < thin_from or height >= splash_from { return :flat }
  if height < thick_from { :thin } else { :thick }
}

expect [0, 29, 30, 61, 62, 89, 90].map(foam_from)
  == [:flat, :flat, :thin, :thin, :thick, :thick, :flat]
