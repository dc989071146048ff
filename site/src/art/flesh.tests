import ../rules/creature { Frame, Skull, Tail }
import ../rules/helpers { mounts }

test "no two sets of bones get the same body" {
  var bodies = Set<Text>()
  for skull in Skull.all {
    for frame in Frame.all {
      for tail in Tail.all {
        shapes = body_of(Creature { mount: mounts("d-u-ck")[0], skull, frame, tail })
        drawing = shapes.map(shape => "{shape.path} {shape.transform()}").join(" ")
        expect not bodies.has(drawing) and not drawing.contains("NaN")
        bodies.add(drawing)
      }
    }
  }
}
