{
  "power_limit_watts": 12000,
  "magnets": [
    {"name": "BEND1", "min_amps": 0, "max_amps": 400, "step_amps": 100, "approach_amps": 20,
     "tolerance_amps": 0.1, "ohms": 0.05, "ramp_watts": 500, "always_sweep": true},
    {"name": "BEND2", "min_amps": 0, "max_amps": 400, "step_amps": 100, "approach_amps": 20,
     "tolerance_amps": 0.1, "ohms": 0.05, "ramp_watts": 500, "always_sweep": true},
    {"name": "QF", "min_amps": 0, "max_amps": 150, "step_amps": 20, "approach_amps": 10,
     "tolerance_amps": 0.05, "ohms": 0.1},
    {"name": "QD", "min_amps": 0, "max_amps": 150, "step_amps": 20, "approach_amps": 10,
     "tolerance_amps": 0.05, "ohms": 0.1},
    {"name": "STEER", "min_amps": -10, "max_amps": 10, "step_amps": 5, "approach_amps": 1,
     "tolerance_amps": 0.01, "ohms": 1.5}
  ],
  "links": [["QF", "QD"]]
}
