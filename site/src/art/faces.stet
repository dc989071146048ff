// What each skull looked like in life, drawn around the same point as its bones.
import ../rules/creature { Skull }
import ./heads { fangs }
import ./pen { Ink, Point, at, disc }

pub data Face {
  outline: Text,
  eye: Point,
  smile: Text,
  crown: Point,  // Where a hat goes.
  features: List<(Ink, Text)> = [],
}

pub fn face_of(skull: Skull) -> Face {
  match skull {
    :tyrant => Face {
      outline: "M14 0C14-28-14-33-30-28C-46-25-78-28-79-4C-79 6-74 10-72 12C-74 24-60 28-40 28"
        + "C-14 28 14 26 14 0Z",
      eye: at(-20, -11),
      smile: "M-72 11Q-45 15-22 8",
      crown: at(-20, -29),
      features: [(:white, fangs(-66, 12.5, 4, 6)), (:black, disc(-67, -9, 2))],
    }
    :horned => Face {
      outline: "M14 0C10-22-20-26-36-17C-50-10-66-10-73 4C-76 12-72 18-68 21C-62 32-30 34-12 30"
        + "C4 27 16 18 14 0Z",
      eye: at(-26, 0),
      smile: "M-68 18Q-48 24-34 16",
      crown: at(-12, -19),
      features: [(:black, disc(-62, 6, 1.8))],
    }
    :lofty => Face {
      outline: "M9 0C9-16-8-23-20-18C-28-14-30-10-38-9C-52-7-52 14-36 16C-20 19 9 20 9 0Z",
      eye: at(-13, -5),
      smile: "M-45 7Q-30 12-18 8",
      crown: at(-10, -18),
      features: [(:black, disc(-40, -2, 1.5))],
    }
    :crested => Face {
      outline: "M11 0C10-18-14-24-28-15C-38-8-46-2-58 0C-72 2-72 20-56 21C-30 22 11 28 11 0Z",
      eye: at(-16, -3),
      smile: "M-67 12Q-42 17-26 12",
      crown: at(-18, -19),
      features: [(:black, disc(-56, 5, 1.6))],
    }
    :beaked => Face {
      outline: "M11 0C11-18-14-22-27-12C-31-4-30 8-24 18C-10 24 11 18 11 0Z",
      eye: at(-11, -2),
      smile: "M-78 18Q-46 14-24 8",
      crown: at(-14, -16),
      features: [(:gold, "M-25-12C-44-4-64 6-82 19C-60 23-40 22-22 18Q-20 4-25-12Z")],
    }
    :snapper => Face {
      outline: "M14 0C12-14 0-19-7-19C-12-31-31-30-34-16C-46-12-60-10-70-11C-76-19-90-15-89-3"
        + "C-89 10-84 16-72 17L-30 21C-8 24 14 20 14 0Z",
      eye: at(-20, -15),
      smile: "M-87 5Q-50 10-18 5",
      crown: at(-18, -27),
      features: [(:white, fangs(-78, 7, 6, 6)), (:black, disc(-80, -7, 2))],
    }
    :tusked => Face {
      outline: "M12 0C14-30-8-46-26-42C-46-38-50-18-50 0C-50 24-54 44-64 58C-70 66-60 74-52 66"
        + "C-40 54-34 40-30 28C-16 36 10 28 12 0Z",
      eye: at(-29, -10),
      smile: "M-30 24Q-21 25-16 17",
      crown: at(-20, -41),
      features: [(:dark_skin, "M-10-20C8-32 24-18 20 2C18 18 4 26-8 14Q-14-2-10-20Z")],
    }
    :antlered => Face {
      outline: "M10 0C10-18-12-23-26-15C-36-9-46-4-56 2C-66 8-62 21-50 21C-28 22 10 28 10 0Z",
      eye: at(-19, -1),
      smile: "M-56 16Q-42 18-30 13",
      crown: at(-24, -15),
      features: [(:dark_skin, "M0-8Q10-24 24-18Q20-2 4-1Z"), (:black, disc(-57, 6, 4.5))],
    }
  }
}
