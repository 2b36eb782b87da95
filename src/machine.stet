// The machine file: what each magnet can do, which ones are linked, and the power that they share.
import json { Json }

// These ranges are far beyond any real magnet's, and keep the arithmetic exact.
pub type Milliamps = Decimal(3)
pub type Amps = Milliamps where -100_000 <= it <= 100_000
pub type Span = Milliamps where 0 < it <= 100_000
pub type Microohms = Decimal(6)
pub type Ohms = Microohms where 0 <= it <= 100
pub type Watts = Int where 0 <= it <= 1_000_000_000_000

pub type Name = Text where not it.is_empty(), "can't be empty"

pub data Magnet {
  name: Name,
  min_amps: Amps,
  max_amps: Amps,
  step_amps: Span,       // the most that one command may move it
  approach_amps: Span,   // the shortest rise that counts as coming from below
  tolerance_amps: Span,  // how far a reading may be from the current that was asked for
  ohms: Ohms,
  ramp_watts: Watts = 0,  // what it draws on top of its coil's heat while it ramps
  always_sweep: Bool = false,
}
  where min_amps < max_amps, "min_amps has to be less than max_amps",
    // Otherwise two readings that are both in tolerance couldn't show that the current rose.
    approach_amps > tolerance_amps * 2, "approach_amps has to be over twice tolerance_amps"

pub Magnet is Json

pub data Machine { power_limit_watts: Watts, magnets: List<Magnet>, links: List<List<Name>> = [] }
pub Machine is Json
