import ./junction_file
import ./sample_files { example }
import ./seconds { Seconds }

// Each of its numbers is different, so that one in the wrong place shows.
fn numbered(n: Int) -> Score {
  Score {
    vehicles: 9000,
    trapped: 100 + n,
    vehicle_delay: Seconds.units(200 + n),
    pedestrian_delay: Seconds.units(300 + n),
    max_outs: 400 + n,
    unfinished: 500 + n,
  }
}

fn two_candidates() -> List<Candidate> {
  [
    Candidate {
      placement: "far",
      extension: 4,
      working: numbered(0),
      failed: List.filled_by(4, at => numbered(1 + at)),
    },
    Candidate {
      placement: "near",
      extension: 1.5,
      working: numbered(5),
      failed: List.filled_by(4, at => numbered(6 + at)),
    },
  ]
}

test "the tables have each run's own numbers" {
  expect text(junction_file.parse(example), two_candidates()) == """
    Every run meets the same 9,000 vehicles.

    With all detectors working
    Placement  Extension (s)  Trapped  Delay (s)  Crossing wait (s)  Max-outs  Unfinished
    far                  4.0      100       20.0               30.0       400         500  *
    near                 1.5      105       20.5               30.5       405         505

    * No other row is better on trapped drivers or on delay without being worse on the other.

    With a failed detector on one movement: trapped / delay (s) / unfinished
    Placement  Extension (s)              east              west             north              walk
    far                  4.0  101 / 20.1 / 501  102 / 20.2 / 502  103 / 20.3 / 503  104 / 20.4 / 504
    near                 1.5  106 / 20.6 / 506  107 / 20.7 / 507  108 / 20.8 / 508  109 / 20.9 / 509

    """
}

test "the CSV has each run's own numbers" {
  expect as_csv(junction_file.parse(example), two_candidates()[1..]) == """
    placement,extension,failed,vehicles,trapped,delay,crossing_wait,max_outs,unfinished
    near,1.5,,9000,105,20.5,30.5,405,505
    near,1.5,east,9000,106,20.6,30.6,406,506
    near,1.5,west,9000,107,20.7,30.7,407,507
    near,1.5,north,9000,108,20.8,30.8,408,508
    near,1.5,walk,9000,109,20.9,30.9,409,509

    """
}
