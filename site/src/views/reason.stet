// Says which words a step changed, and why.
import ../curator
import ../rules/bones { Mount }
import ../rules/steps { Need, Step }
import ./notebook { Mention, Wording }

pub view Reason(step: Step) {
  <p class="reason">
    match step {
      :mistake(word, :cross) => {
        "Cleared the cross on " <Words words={[word]}/> ". That mark was a mistake."
      }
      :mistake(word, :circle) => {
        "Cleared the circle on " <Words words={[word]}/> ". That mark was a mistake."
      }
      :ruled_out(words, note) => {
        source = if curator.game.telegrams.has(note) { "telegram" } else { "note" }
        "Crossed out "
        <Words words={words}/>
        ", because a {source} says, “"
        <Wording note={note}/>
        "”"
      }
      :only_word(word, need) => {
        "Circled " <Words words={[word]}/> ", the only word left for " <Needer need={need}/> "."
      }
      :crowded_out(words, need, candidates) => {
        "Crossed out " <Words words={words}/> ", because " <Needer need={need}/> " needs "
        <Words words={candidates} conjunction="or"/>
        ". Whichever it is takes a bone from {if words.size == 1 { "that word" } else { "those words" }}."
      }
      :all_circled => "Every word is circled. Now swap the bones."
      :stuck => "There's no simple step from here. Try a hint."
    }
  </p>
}

view Needer(need: Need) {
  match need {
    :bone(bone) => { "the " <Mention bone={bone}/> }
    :find(kind) => { "the note about " <em>{kind.phrase}</em> }
  }
}

view Words(words: [Mount], conjunction: Str = "and") {
  for i, word in words key word {
    if i > 0 {
      {if i == words.size - 1 { " {conjunction} " } else { ", " }}
    }
    <b>{word.spelling().upper_ascii()}</b>
  }
}
