// A bone's letters, which look the same wherever it's named.
import ../rules/bones { Bone }

pub view Tag(bone: Bone) {
  <b class="tag {bone.role.name}">{bone.letters.upper_ascii()}</b>
}
