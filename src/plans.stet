// A finished plan.
import time { Date }
import ./pasture { Pasture }

pub data Plan { start: Date, pasture: Pasture }
