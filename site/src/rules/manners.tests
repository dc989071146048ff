import ./helpers { mounts }
import ./model

expect can_spell_something_rude(mounts("sh-ee-p p-i-g c-a-t"))
expect not can_spell_something_rude(mounts("sh-ee-p d-o-g c-oa-t"))

test "whatever the search avoids is on the rude list" {
  for word in avoided_words { expect rude_words.has(word) }
}

test "the list has the words that the owner named, and leaves out everyday ones" {
  named = "pyvg lvq cevpx obbat urro zbat gneq fxnax chor fuvgr phpx phaal pbbpu xhag"
  for word in named.words() { expect rude_words.has(model.rot13(word)) }
  for word in "coot nip dike".words() { expect not rude_words.has(word) }
}
