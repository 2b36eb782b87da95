// What the control server says about the magnets.
import json { Json }
import ./machine { Amps, Magnet }

pub type State = idle | ramping | fault
pub State is Json

pub data Reading {
  amps: Amps,      // measured
  setpoint: Amps,  // where the last ramp was sent
  state: State,
  revision: Size,     // how many ramps and trips the magnet has ever had
  trips: Size,        // how many of those were trips
  changed_by: Text?,  // who sent the last ramp
}

// One poll, which has a reading for each of the machine's magnets. The server may have taken them
// at any time after we asked, so that's when their age is counted from.
pub data Snapshot { by_name: Map<Text, Reading>, asked_at: MonotonicTime }

pub fn Snapshot.age(self) -> Duration { Clock.monotonic() - @asked_at }

pub fn Snapshot.of(self, magnet: Magnet) -> read Reading {
  @by_name.get(magnet.name) else panic("a poll that lacks a magnet is refused")
}
