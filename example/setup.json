{"amps": {"BEND1": 182.5, "BEND2": 140, "QF": 61.25, "QD": 88, "STEER": -2.4}}
