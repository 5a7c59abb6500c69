// The ranges from which the tests of several modules draw their times.
import ./seconds { Seconds }

pub type Tenths = Int where 1 <= it <= 300
pub type Brief = Seconds where 0 <= it <= 6
pub type RedYellow = Seconds where 0 <= it <= 60
pub type QueueGap = Seconds where 1 <= it <= 10
