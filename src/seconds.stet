// Simulated time, which is exact to a tenth of a second.

// A length of time, or a moment counted from the start of a run.
pub type Seconds = Decimal(1)

// A time that's set in a signal controller.
pub type Interval = Seconds where 0 <= it <= 3600

// The simulation and the controller both move on by this much at each step.
pub const tick: Seconds = 0.1

// Vehicles move in floating point.
pub fn to_float(time: Seconds) -> F64 { F64(time.units) / 10.0 }
