// The eight heads. Each is drawn around the point where its neck ends.
import ../rules/creature { Skull }
import ./pen { Curve, Point, at, curve, disc, oval, shoulder }

pub data Head {
  neck: Curve,
  throat: F64,  // The neck's radius where it ends.
  cranium: Text,
  jaw: Text,
  holes: Text,
  teeth: Text = "",
  horns: Text = "",  // These are bare bone in life too.
  crest: Text = "",  // This is brightly colored in life.
}

pub fn head_of(skull: Skull) -> Head {
  match skull {
    :tyrant => Head {
      neck: curve(shoulder, at(100, 92), at(104, 62), at(86, 58)),
      throat: 17,
      cranium: "M6-4C6-22-12-28-28-24C-44-21-62-20-70-12C-76-6-75 2-72 5L-22 6C-12 14 4 12 6-4Z",
      jaw: "M0 10C-4 24-20 27-34 28L-63 30C-69 29-69 23-64 22L-24 15C-16 12-8 6 0 10Z",
      holes: oval(-19, -11, 6, 7) + oval(-41, -8, 9, 5) + oval(-64, -8, 3, 2) + oval(-3, -5, 3, 6),
      teeth: fangs(-71, 4, 6, 9) + "M-62 23l2-7 4 6 3-7 4 6 3-6 4 5 3-5 3 4v3Z",
    }
    :horned => Head {
      neck: curve(shoulder, at(108, 92), at(100, 94), at(82, 94)),
      throat: 18,
      cranium: "M8 0C4-18-20-22-34-14C-46-8-60-8-68 2C-73 9-73 17-69 24C-66 16-62 13-56 13L-20 14"
        + "C-10 20 8 16 8 0Z",
      jaw: "M-4 16C-12 30-40 31-54 29L-63 19L-24 18Z",
      holes: disc(-22, -4, 5.5) + oval(-54, 3, 6, 4) + oval(8, -32, 5, 10),
      horns: "M-33-12C-42-24-54-34-70-38C-50-43-30-32-19-17Z"
        + "M-63 0C-66-10-67-16-66-22C-59-18-54-12-51-5Z",
      crest: "M-16-12C-20-30-12-48-2-54q2-9 10-4q8-4 10 5q9 1 6 10q8 5 2 12q6 7-2 12q4 9-5 11"
        + "L8 8Z",
    }
    :lofty => Head {
      neck: curve(shoulder, at(74, 92), at(108, 20), at(58, 22)),
      throat: 8,
      cranium: "M4 0C4-12-8-19-18-15C-24-12-26-7-34-6C-45-5-46 3-43 6L-10 6C-4 10 4 8 4 0Z",
      jaw: "M-2 8C-6 17-26 17-39 16Q-43 13-39 11L-12 9Z",
      holes: disc(-11, -5, 4.5) + oval(-25, -2, 4, 2.5) + disc(-38, -1, 1.5),
      teeth: fangs(-43, 5, 3, 4),
    }
    :crested => Head {
      neck: curve(shoulder, at(88, 92), at(100, 56), at(70, 52)),
      throat: 11,
      cranium: "M5 0C4-14-14-20-26-12C-36-5-44 2-56 4C-66 5-66 13-60 13L-16 10C-6 15 5 11 5 0Z",
      jaw: "M-2 11C-6 24-24 22-36 20L-57 21Q-62 18-57 16L-18 13Z",
      holes: disc(-14, -4, 5) + oval(-44, 6, 7, 2) + oval(-2, 1, 2, 4),
      crest: "M-34-4C-20-28 8-42 34-40C44-38 42-27 33-28C16-28 4-20-2-6Z",
    }
    :beaked => Head {
      neck: curve(shoulder, at(96, 92), at(108, 54), at(86, 48)),
      throat: 9,
      cranium: "M5 0C4-13-12-17-24-11C-44-3-62 6-80 17L-18 8C-6 13 5 10 5 0Z",
      jaw: "M-2 9C-8 20-24 20-74 26L-20 12Z",
      holes: disc(-10, -3, 5) + "M-21-5L-46 6L-21 3Z",
      crest: "M-24-10C-10-26 10-38 30-41C22-28 14-14 3 0Z",
    }
    :snapper => Head {
      neck: curve(shoulder, at(108, 92), at(104, 98), at(92, 98)),
      throat: 15,
      cranium: "M6 0C6-14-4-17-10-17C-16-25-28-23-31-13C-46-9-62-7-72-8C-76-14-86-12-86-3Q-86 3-80 3"
        + "L-18 5C-8 12 6 11 6 0Z",
      jaw: "M4 8C0 22-20 22-34 22L-78 27C-85 26-85 20-79 19L-22 12Z",
      holes: disc(-20, -12, 5) + disc(-79, -6, 2) + oval(-3, -4, 4, 5) + oval(-44, -3, 7, 2),
      teeth: fangs(-83, 2, 7, 7) + "M-77 21l2-7 5 6 3-7 5 6 3-6 5 5 3-6 5 5 3-4 3 3v3Z",
    }
    :tusked => Head {
      neck: curve(shoulder, at(108, 92), at(104, 80), at(90, 76)),
      throat: 19,
      cranium: "M6 0C10-26-8-42-24-38C-40-34-44-16-44-2L-46 20L-30 22C-24 12-18 12-10 14C0 14 5 8 6 0Z",
      jaw: "M-4 12C-4 28-16 34-32 32L-28 25C-20 24-16 18-14 14Z",
      holes: disc(-22, -8, 6) + oval(-37, -8, 3, 8),
      horns: "M-45 13C-52 40-76 36-80 4C-92 46-44 62-33 17Z",
    }
    :antlered => Head {
      neck: curve(shoulder, at(90, 92), at(94, 68), at(68, 64)),
      throat: 11,
      cranium: "M5 0C5-14-12-19-24-12C-34-6-44 0-54 5C-60 9-58 14-54 14L-16 10C-6 14 5 10 5 0Z",
      jaw: "M-2 10C-4 24-18 22-30 21L-52 21Q-56 18-51 17L-18 13Z",
      holes: disc(-15, -3, 5.5) + "M-36 1L-51 9L-35 6Z",
      horns: "M-12-13C-14-22-22-26-32-36Q-20-34-10-26C-9-36-14-44-14-56Q-5-46-3-34C4-38 6-46 8-58"
        + "Q13-48 10-40C18-42 24-46 31-52C28-36 12-32 0-25L-3-11Z",
    }
  }
}

// A row of teeth that hang from a line.
pub fn fangs(x: F64, y: F64, count: Size, length: F64) -> Text {
  "M{x} {y}" + "l3.5 {length} 4 {-length}".repeat(count) + "Z"
}
