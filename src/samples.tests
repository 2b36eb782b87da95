// Values that several modules' tests start from.
import ./machine { Magnet, Name }

// A magnet for 0 to 100 A, which moves up to 25 A at a time and draws about 10 kW at the top.
pub fn magnet(name: Name) -> Magnet {
  Magnet {
    name,
    min_amps: 0,
    max_amps: 100,
    step_amps: 25,
    approach_amps: 5,
    tolerance_amps: 0.1,
    ohms: 1,
  }
}
