// What each bone looks like. Its shape is drawn by lot, so it's no clue to the answer.
import json { Json }
import random
import ./bones { Mount, Role }

pub type Skull = tyrant | horned | lofty | crested | beaked | snapper | tusked | antlered
Skull is Json

pub type Frame = plated | sailed | runner | swimmer | humped | shelled | spiny
Frame is Json

pub type Tail = whip | club | spiked | fluke | spade | plume | curl
Tail is Json

pub data Creature { mount: Mount, skull: Skull, frame: Frame, tail: Tail }
Creature is Json

// Gives every bone of these skeletons a shape that no other has.
pub fn cast(mounts: [Mount], seed: Int) -> List<Creature> {
  var rng = random.new(seed)
  skulls = rng.sample(Skull.all, mounts.size)
  frames = rng.sample(Frame.all, mounts.size)
  tails = rng.sample(Tail.all, mounts.size)
  List.filled_by(mounts.size, i => {
    Creature { mount: mounts[i], skull: skulls[i], frame: frames[i], tail: tails[i] }
  })
}

// Puts a creature together from the cast's bones, which keep their shapes.
pub fn assemble(mount: Mount, members: [Creature]) -> Creature {
  claim result.mount == mount
  claim members.any(it => it.mount.head == mount.head and it.skull == result.skull)
  claim members.any(it => it.mount.middle == mount.middle and it.frame == result.frame)
  claim members.any(it => it.mount.tail == mount.tail and it.tail == result.tail)

  Creature {
    mount,
    skull: donor(mount, :head, members).skull,
    frame: donor(mount, :middle, members).frame,
    tail: donor(mount, :tail, members).tail,
  }
}

fn donor(mount: Mount, role: Role, members: [Creature]) -> Creature {
  members.first_where(it => it.mount.has(mount.bone(role))) else panic("the bone isn't in the cast")
}
