// What one driver can do, and so whether a yellow light traps them. Distances are in meters, times
// in seconds and speeds in meters a second.
import random

pub const vehicle_length = 5.0
pub const acceleration = 2.0

// Drivers follow this much further behind than their reaction time. That makes a queue leave at
// about 2,000 vehicles an hour, as real ones do.
const following_margin = 0.5

pub data Driver {
  cruising_speed: F64,
  reaction: F64,
  braking: F64,          // The hardest that they find comfortable.
  heeds_flashing: Bool,  // They stop at a flashing green that they won't reach before yellow.
}

pub data Spread { low: F64, high: F64 }

// The drivers who use an approach.
pub data Population { speed: Spread, reaction: Spread, braking: Spread, heeding_share: F64 }

// The mean of two draws favors the middle, and unlike a normal distribution has no absurd tails.
fn Spread.draw(self, edit rng: random.Rng) -> F64 {
  @low + (@high - @low) * (rng.float() + rng.float()) / 2.0
}

pub fn Population.draw(self, edit rng: random.Rng) -> Driver {
  Driver {
    cruising_speed: @speed.draw(edit rng),
    reaction: @reaction.draw(edit rng),
    braking: @braking.draw(edit rng),
    heeds_flashing: rng.chance(@heeding_share),
  }
}

fn stopping_distance(speed: F64, reaction: F64, braking: F64) -> F64 {
  speed * reaction + speed * speed / (2.0 * braking)
}

// Returns a distance in which any of these drivers can stop comfortably.
pub fn Population.longest_stop(self) -> F64 {
  stopping_distance(@speed.high, @reaction.high, @braking.low)
}

pub fn Driver.can_stop(self, distance: F64, speed: F64) -> Bool {
  stopping_distance(speed, @reaction, @braking) <= distance
}

// Returns how far they get in this time, if they speed up to their cruising speed and no further.
pub fn Driver.reach(self, speed: F64, time: F64) -> F64 {
  speeding_up = min(time, (@cruising_speed - speed) / acceleration)
  speed * time + acceleration * speeding_up * (time - speeding_up / 2.0)
}

// What a driver has to beat, counted from the start of yellow.
pub data Deadlines {
  yellow: F64,
  clearance: F64?,  // When a conflicting green may begin. It's none if nothing conflicts.
  junction_width: F64,
}

// Where a driver will be at each deadline if they drive on, as a distance before the stop line.
pub data Outlook { at_red: F64, at_clearance: F64? }

fn Outlook.clears(self, junction_width: F64) -> Bool {
  if @at_red > 0.0 { return false }
  distance = @at_clearance else return true
  distance <= -(junction_width + vehicle_length)
}

// The rule for being trapped, in two parts. They call none of the code above, so that a slip there
// can't change them too.
pub spec fn has_room_to_stop(driver: Driver, distance: F64, speed: F64) -> Bool {
  speed * driver.reaction + speed * speed / (2.0 * driver.braking) <= distance
}

pub spec fn has_no_good_choice(
  driver: Driver,
  distance: F64,
  speed: F64,
  outlook: Outlook,
  junction_width: F64,
) -> Bool {
  runs_the_red = outlook.at_red > 0.0
  far_side = -(junction_width + vehicle_length)
  is_out_in_time = if outlook.at_clearance is some(then) { then <= far_side } else { true }
  not has_room_to_stop(driver, distance, speed) and (runs_the_red or not is_out_in_time)
}

// Says whether a yellow light that begins now leaves them with no good choice.
pub fn Driver.is_trapped(
  self,
  distance: F64,
  speed: F64,
  outlook: Outlook,
  junction_width: F64,
) -> Bool {
  claim result == has_no_good_choice(self, distance, speed, outlook, junction_width)

  not @can_stop(distance, speed) and not outlook.clears(junction_width)
}

// Returns the highest speed from which they can stop comfortably in this distance.
pub fn Driver.stopping_speed(self, distance: F64) -> F64 { @safe_speed(distance, 0.0, @reaction) }

// Returns the highest speed at which they'll follow a vehicle that leaves them this much room.
pub fn Driver.following_speed(self, room: F64, speed_ahead: F64) -> F64 {
  @safe_speed(room, speed_ahead, @reaction + following_margin)
}

// This is Krauss's car-following rule: they could still stop, after this lag, if what's ahead of
// them began to brake.
fn Driver.safe_speed(self, room: F64, speed_ahead: F64, lag: F64) -> F64 {
  slack = @braking * lag
  (slack * slack + speed_ahead * speed_ahead + 2.0 * @braking * room).sqrt() - slack
}
