// Bones, the skeletons that they're mounted in, and the one move of the game.
import json { Json }
import ./catalog

pub type Role = head | middle | tail
Role is Json

// A bone's label has room for four letters.
pub type Chunk = Text where 1 <= it.size <= 4

// No two bones in a collection have the same role and the same letters.
pub data Bone { role: Role, letters: Chunk }

// One skeleton.
pub data Mount { head: Chunk, middle: Chunk, tail: Chunk }
Mount is Json

pub fn Mount.letters(self, role: Role) -> read Chunk {
  match role {
    :head => @head
    :middle => @middle
    :tail => @tail
  }
}

pub fn Mount.bone(self, role: Role) -> Bone { Bone { role, letters: @letters(role) } }

pub fn Mount.has(self, bone: Bone) -> Bool { @letters(bone.role) == bone.letters }

pub fn Mount.spelling(self) -> Text { "{@head}{@middle}{@tail}" }

pub fn Mount.is_word(self) -> Bool { catalog.is_word(@spelling()) }

pub fn Mount.traits(self) -> List<catalog.Trait> { catalog.traits_of(@spelling()) }

pub fn Mount.is_showpiece(self) -> Bool { catalog.is_showpiece(@spelling()) }

pub fn Mount.shares_a_bone(self, other: Mount) -> Bool {
  @head == other.head or @middle == other.middle or @tail == other.tail
}

pub fn has_no_repeats(mounts: [Mount]) -> Bool {
  every i in 0..mounts.size {
    every j in 0..mounts.size { i == j or not mounts[i].shares_a_bone(mounts[j]) }
  }
}

// Every bone of `mounts` is somewhere in `others`, in the same role.
pub fn are_bones_in(mounts: [Mount], others: [Mount]) -> Bool {
  mounts.all(mount => {
    others.any(other => other.head == mount.head)
      and others.any(other => other.middle == mount.middle)
      and others.any(other => other.tail == mount.tail)
  })
}

// `mounts` uses every bone of `originals` exactly once, in its own role, and uses no others.
pub fn is_regrouping(mounts: [Mount], originals: [Mount]) -> Bool {
  mounts.size == originals.size
    and has_no_repeats(mounts)
    and are_bones_in(mounts, originals)
    and are_bones_in(originals, mounts)
}

// The rules are stated with `is_regrouping`, so this checks it against counting the bones.
pub proof fn uses_each_bone_once(mounts: [Mount], originals: [Mount], bone: Bone) {
  require is_regrouping(mounts, originals)
  claim mounts.count(mount => mount.has(bone)) == Int(originals.any(mount => mount.has(bone)))
}

// Shuffling the plinths loses no bone, and repeats none.
pub proof fn any_order_will_do(shuffled: [Mount], mounts: [Mount], originals: [Mount]) {
  require is_permutation(shuffled, mounts) and is_regrouping(mounts, originals)
  claim is_regrouping(shuffled, originals)
}

// The two have the same skeletons, whichever plinths they stand on.
pub fn is_same_grouping(mounts: [Mount], others: [Mount]) -> Bool {
  mounts.all(mount => others.has(mount)) and others.all(other => mounts.has(other))
}

// Two plinths trade their bones of one role.
pub data Swap { role: Role, from: Size, to: Size }
Swap is Json

pub fn Swap.is_possible(self, plinths: Int) -> Bool {
  @from < plinths and @to < plinths and @from != @to
}

pub fn swapped(mounts: [Mount], swap: Swap) -> List<Mount> {
  require swap.is_possible(mounts.size)
  claim result.size == mounts.size
  claim result[swap.from].letters(swap.role) == mounts[swap.to].letters(swap.role)
  claim result[swap.to].letters(swap.role) == mounts[swap.from].letters(swap.role)
  claim every role: Role {
    every plinth in 0..mounts.size {
      is_moved = role == swap.role and (plinth == swap.from or plinth == swap.to)
      is_moved or result[plinth].letters(role) == mounts[plinth].letters(role)
    }
  }

  claim if has_no_repeats(mounts) { is_regrouping(result, mounts) }

  var after: List<Mount> = mounts
  after[swap.from] = mounts[swap.from].fitted_with(mounts[swap.to].bone(swap.role))
  after[swap.to] = mounts[swap.to].fitted_with(mounts[swap.from].bone(swap.role))
  after
}

fn Mount.fitted_with(self, bone: Bone) -> Mount {
  match bone.role {
    :head => Mount { ..self, head: bone.letters }
    :middle => Mount { ..self, middle: bone.letters }
    :tail => Mount { ..self, tail: bone.letters }
  }
}

// Reads a skeleton that's written as "g-oa-t".
pub fn Mount.parse(text: Str) -> Mount? {
  [head, middle, tail] = text.split('-').list() else return none
  Mount { head: try Chunk.of(head), middle: try Chunk.of(middle), tail: try Chunk.of(tail) }
}
