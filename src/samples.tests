// Values that several modules' tests start from.
import ./machine { Amps, Magnet, Name }
import ./readings { Reading }

// A magnet for 0 to 100 A, which moves up to 25 A at a time and draws about 10 kW at the top.
pub fn magnet(name: Name) -> Magnet {
  Magnet {
    name,
    min_amps: 0,
    max_amps: 100,
    step_amps: 25,
    approach_amps: 5,
    tolerance_amps: 0.1,
    ohms: 1,
  }
}

// A magnet that's at rest where it was sent, and has never been changed.
pub fn resting(amps: Amps) -> Reading {
  Reading { amps, setpoint: amps, state: :idle, revision: 0, trips: 0, changed_by: none }
}
