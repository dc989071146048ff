import ./bones { Bone, Mount }

// Builds skeletons from text such as "g-oa-t b-ea-r".
pub fn mounts(text: Str) -> List<Mount> {
  text.words().list().map(word => Mount.parse(word) else panic("{word} isn't three chunks"))
}

pub fn head(letters: Str) -> Bone { Bone { role: :head, letters } }
pub fn middle(letters: Str) -> Bone { Bone { role: :middle, letters } }
pub fn tail(letters: Str) -> Bone { Bone { role: :tail, letters } }
