import ../rules/bones { Mount }
import ../rules/creature { Frame, Skull, Tail }

test "every shape of bone is drawn on the sheet" (skull: Skull, frame: Frame, tail: Tail) {
  built = Creature { mount: Mount { head: "d", middle: "u", tail: "ck" }, skull, frame, tail }
  for role in Role.all {
    for shape in bones_of(built, role) {
      expect 0.0 <= shape.origin.x <= 360.0 and 0.0 <= shape.origin.y <= ground
      expect not "{shape.path}{shape.transform()}".contains("NaN")
    }
  }
}
