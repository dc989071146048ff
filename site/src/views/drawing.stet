// Turns the drawings into SVG.
import ../art/costumes
import ../art/flesh
import ../art/pen { Shape }
import ../art/skeleton
import ../rules/bones { Role }
import ../rules/creature { Creature }
import ../rules/names
import ../rules/specimens

// A third of a skeleton.
pub view Fossil(creature: Creature, role: Role) {
  <svg class="fossil" viewBox="{120 * Int(role)} 0 120 186" aria-hidden="true">
    <Shapes shapes={skeleton.bones_of(creature, role)}/>
  </svg>
}

// A whole creature, as it was in life.
pub view Beast(creature: Creature) {
  live hue = specimens.hue_of(creature.mount) else :gray

  <svg
    class="beast skin-{@hue.name}"
    viewBox="0 {costumes.lift_of(creature)} 360 186"
    role="img"
    aria-label={names.latin_name(creature)}
  >
    <Shapes shapes={flesh.body_of(creature)}/>
    <g class="costume"><Shapes shapes={costumes.costume_of(creature)}/></g>
  </svg>
}

view Shapes(shapes: [Shape]) {
  for i, shape in shapes if not shape.path.is_empty() key i {
    <path class="ink-{shape.ink.name}" d={shape.path} transform={shape.transform()}/>
  }
}
