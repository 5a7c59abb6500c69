// All that the controller ever learns of the traffic.

// What one movement's detectors report during one tick.
pub data Reading {
  has_pulse: Bool = false,    // A vehicle passed an advance detector, or the button was pressed.
  is_occupied: Bool = false,  // A vehicle is over the loop at the stop line.
  has_fault: Bool = false,
}
