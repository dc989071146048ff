// Turns the drawings into SVG.
import ../art/pen { Shape }
import ../art/skeleton
import ../rules/bones { Role }
import ../rules/creature { Creature }

// A third of a skeleton.
pub view Fossil(creature: Creature, role: Role) {
  <svg class="fossil" viewBox="{120 * Int(role)} 0 120 186" aria-hidden="true">
    <Shapes shapes={skeleton.bones_of(creature, role)}/>
  </svg>
}

view Shapes(shapes: [Shape]) {
  for i, shape in shapes if not shape.path.is_empty() key i {
    <path class="ink-{shape.ink.name}" d={shape.path} transform={shape.transform()}/>
  }
}
