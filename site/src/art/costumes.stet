// What a creature has for each trait of its word: a cherry if it's edible, wings if it flies.
import ../rules/catalog { Trait }
import ../rules/creature { Creature }
import ./faces { face_of }
import ./frames { middle_of }
import ./heads { head_of }
import ./pen { Ink, Point, Shape, at, disc, ground, shoulder }

type Anchor = crown | collar | back | rump | flank | air | floor

table anchor_of(kind: Trait) -> Anchor {
  :edible or :person                       => :crown
  :worn                                    => :collar
  :tool or :building or :land              => :back
  :plant                                   => :rump
  :animal or :flier or :container or :body => :flank
  :music or :sky                           => :air
  :water or :vehicle                       => :floor
}

pub fn costume_of(creature: Creature) -> List<Shape> {
  creature.mount.traits().flat_map(kind => {
    origin = position(anchor_of(kind), creature)
    pieces(kind).map(((ink, path)) => Shape { ink, path, origin })
  })
}

// How far off the ground the whole drawing goes, to make room for wheels.
pub fn lift_of(creature: Creature) -> F64 {
  if creature.mount.traits().has(:vehicle) { 18.0 } else { 0.0 }
}

fn position(anchor: Anchor, creature: Creature) -> Point {
  spine = middle_of(creature.frame).spine()
  crown = face_of(creature.skull).crown
  match anchor {
    :crown => head_of(creature.skull).neck.to.moved(crown.x, crown.y)
    :collar => shoulder
    :back => spine.point(0.5).moved(0, -15)
    :rump => spine.point(0.95).moved(0, -15)
    :flank => spine.point(0.5).moved(0, 16)
    :air => at(262, 30)
    :floor => at(180, ground + lift_of(creature))
  }
}

fn pieces(kind: Trait) -> List<(Ink, Text)> {
  match kind {
    :edible => [
      (:white, "M-15 2Q-20-6-10-8Q-10-15 0-15Q10-15 10-8Q20-6 15 2Q8 7 4 3Q-2 9-6 3Q-11 6-15 2Z"),
      (:crease, "M0-24Q1-31 8-33"),
      (:red, disc(0, -19, 6.5)),
    ]
    :person => [
      (:black, "M-11-1L-13-26H13L11-1H18Q20 4 16 4H-16Q-20 4-18-1Z"),
      (:red, "M-11.5-9H11.5L11-3H-11Z"),
    ]
    :worn => [
      (:red, "M2 12L20 40L8 46L-6 16Z"),
      (:red, "M-8-19Q0-24 8-21Q14 0 7 21Q0 24-8 20Q-2 0-8-19Z"),
      (:white, "M-5-8H10V-2H-5ZM-5 7H10L9 13H-6ZM12 28L16 34L4 39L1 32Z"),
    ]
    :tool => [
      (:steel, "M-3 2V-20H3V2Z"),
      (:steel, "M0-22C-8-42-28-36-24-22C-22-10-6-12 0-20C6-12 22-10 24-22C28-36 8-42 0-22Z"),
      (:black, disc(-15, -24, 3.5) + disc(15, -24, 3.5)),
    ]
    :building => [
      (:wood, "M9-30V-44H16V-24Z"),
      (:white, "M-19 3V-22H19V3Q0-1-19 3Z"),
      (:red, "M-25-21L0-43L25-21Z"),
      (:wood, "M-13 2V-14H-3V1Z"),
      (:gold, "M4-16H13V-7H4Z"),
    ]
    :land => [
      (:steel, "M-4 0L16-30L36 6Z"),
      (:steel, "M-34 6L-8-44L18 2Q-8-2-34 6Z"),
      (:white, "M-8-44L1-27L-5-30L-9-24L-12-30L-17-27Z"),
      (:green, "M-40 10Q-30-10-14-4Q0-12 14-4Q32-8 40 10Q0-2-40 10Z"),
    ]
    :plant => [
      (:green, "M2-14C-14-14-22-26-20-36C-6-36 4-28 2-14ZM3-20C2-38 14-48 28-46C30-32 18-20 3-20Z"),
      (:crease, "M0 2Q4-10 2-15L-10-27M2-15Q4-26 18-37"),
    ]
    :animal => [
      (:black, "M-38-28Q-38-10-28 0Q-30-16-28-30ZM-16-33Q-18-10-6 6Q-9-14-6-33Z"),
      (:black, "M6-33Q4-10 16 6Q13-14 16-33ZM28-30Q28-12 38-2Q35-16 37-28Z"),
    ]
    :flier => [
      (
        :white,
        "M-22 8C-30-24 4-58 52-62Q52-48 38-42Q50-42 48-34Q42-24 28-22Q38-18 32-11"
          + "Q24-4 12-5Q16 2 6 6Q-10 14-22 8Z",
      ),
      (:crease, "M38-42Q18-36 4-26M28-22Q12-20 0-14M12-5Q2-6-6-3"),
    ]
    :container => [
      (:crease, "M-12-4L-8-33M12-4L8-33"),
      (:wood, "M-19-2H19L15 25H-15Z"),
      (:crease, "M-17 8H17M-16 17H16M-6 0V24M6 0V24"),
      (:gold, "M-22-7H22V0H-22Z"),
    ]
    :body => [(:red, "M0 18C-26 2-12-16 0-4C12-16 26 2 0 18Z"), (:glint, disc(-7, -2, 2))]
    :music => [
      (:gold, "M-14 8V-14L8-19V3A6 5 0 1 1 5-1V-12L-11-8V8A6 5 0 1 1-14 4Z"),
      (:gold, "M-40 0V-20Q-30-16-29-8Q-33-12-37-12V0A6 5 0 1 1-40-4Z"),
    ]
    :sky => [
      (:gold, disc(14, -10, 11)),
      (:white, "M-22 10A9 9 0 0 1-20-7A13 13 0 0 1 4-7A9 9 0 1 1 10 10Z"),
    ]
    :water => [
      (:blue, "M-110 0Q-104-16-92-14" + "q12 10 23 0".repeat(8) + "Q104-16 110 0Z"),
      (:blue, disc(-118, -22, 4) + disc(-108, -34, 2.5) + disc(116, -24, 3.5)),
    ]
    :vehicle => [
      (:red, "M-70-19H70Q76-10 68-10H-68Q-76-10-70-19Z"),
      (:black, disc(-44, -9, 9) + disc(44, -9, 9)),
      (:steel, disc(-44, -9, 4.5) + disc(44, -9, 4.5)),
    ]
  }
}
