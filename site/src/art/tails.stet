// The seven tails. A tip is drawn around the end of its curve, and points to the right.
import ../rules/creature { Tail }
import ./pen { Curve, at, curve, disc, hip, oval }

pub data Rear { spine: Curve, tip: Text = "" }

pub fn rear_of(tail: Tail) -> Rear {
  match tail {
    :whip => Rear { spine: curve(hip, at(290, 112), at(320, 150), at(352, 70)) }
    :curl => Rear { spine: curve(hip, at(376, 140), at(356, 4), at(292, 46)) }
    :club => Rear {
      spine: curve(hip, at(276, 106), at(296, 122), at(326, 112)),
      tip: "M-4-4C-4-20 18-20 20-7C30-6 30 6 20 7C18 20-4 20-4 4Z",
    }
    :spiked => Rear {
      spine: curve(hip, at(280, 108), at(312, 108), at(338, 84)),
      tip: "M-32-2L-26-34L-22-2ZM-16-1L-2-30L-7 0ZM-32 2L-20 32L-22 2ZM-16 1L2 26L-7 0ZM-4-3L18 0L-4 3Z",
    }
    :fluke => Rear {
      spine: curve(hip, at(270, 104), at(296, 104), at(322, 96)),
      tip: "M-6 0C2-18 16-32 36-36C28-22 22-10 20 0C22 10 26 20 32 32C14 28 2 16-6 0Z",
    }
    :spade => Rear {
      spine: curve(hip, at(310, 130), at(290, 70), at(328, 56)),
      tip: "M0 0L-7-15C8-14 20-8 30 0C20 8 8 14-7 15Z",
    }
    :plume => Rear {
      spine: curve(hip, at(272, 104), at(296, 96), at(310, 70)),
      tip: "M-4 0C-4-20 6-32 20-34Q24-20 12-8C22-20 36-22 44-16Q36-4 18-2C34-4 46 2 48 10"
        + "Q32 16 16 6C26 14 28 26 24 34C8 30-2 18-4 0Z",
    }
  }
}
