// What a junction's file holds. The decoder checks the ranges here, which are far wider than any
// real junction needs, and are there to catch slips.
part of junction_file

const longest_given_length = 2050.0

type Name = Text where not it.is_blank(), "can't be blank"
type Positive = Seconds where 0 < it <= 3600, "must be 0.1 to 3600"
type QueueGap = Seconds where 1 <= it <= 10, "must be 1 to 10"
type CallDelay = Seconds where 0 <= it <= 120, "must be 0 to 120"
type Offset = Seconds where it >= 0, "can't be negative"
type PerHour = F64 where 0.0 <= it <= 3600.0, "must be 0 to 3600"
type Meters = F64 where 0.0 <= it <= 2000.0, "must be 0 to 2000"
type Length = F64 where it <= longest_given_length, "can't be above 2050"
type Percent = F64 where 0.0 <= it <= 100.0, "must be 0 to 100"

data Range { low: F64, high: F64 } where low <= high, "low can't be above high"
type Speeds = Range where 5.0 <= it.low and it.high <= 200.0, "must be within 5 to 200"
type Reactions = Range where 0.2 <= it.low and it.high <= 5.0, "must be within 0.2 to 5"
type Brakings = Range where 0.5 <= it.low and it.high <= 10.0, "must be within 0.5 to 10"

data ApproachEntry {
  name: Name,
  per_hour: PerHour,
  speed_kmh: Speeds,
  junction_width_m: Meters,
  min_green: Positive,
  max_green: Positive,
  yellow: Positive,
  length_m: Length? = none,
  queue_gap: QueueGap = 2,
  call_delay: CallDelay? = none,
} where min_green <= max_green, "min_green can't be above max_green"

data CrossingEntry {
  name: Name,
  green: Positive,
  per_hour: PerHour = 0.0,
  requests_at: List<Offset> = [],
}

data DriversEntry {
  reaction: Reactions = Range { low: 0.6, high: 1.6 },
  braking: Brakings = Range { low: 2.4, high: 3.6 },
  heed_flashing_percent: Percent = 50.0,
}

data File {
  approaches: List<ApproachEntry>,
  crossings: List<CrossingEntry> = [],
  clearances: Map<Text, Map<Text, Interval>>,
  stages: List<List<Text>>? = none,
  placements: Map<Text, Map<Text, List<Meters>>>,
  extensions: List<Interval>,
  drivers: DriversEntry = DriversEntry {},
  flashing_green: Interval = 4,
  red_yellow: Interval = 2,
}

File is Json

// The approaches come first, and then the crossings.
fn File.movement_names(self) -> List<Text> {
  claim @has_names(result)

  @approaches.map(entry => Text(entry.name)) + @crossings.map(entry => Text(entry.name))
}
