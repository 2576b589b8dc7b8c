// How the page puts the state of the park into words.
import ./rules/chains { followers }
import ./rules/dogs { Dog }
import ./rules/pack { Pack, Refusal }
import ./rules/tools { Tool }

pub fn refusal(dog: Dog, reason: Refusal) -> Text {
  match reason {
    :knows_the_trick => "{dog.title} has seen {dog.owner}, and won't fall for that. Lure a dog that {dog.title} is following."
    :gone_home => "That dog has gone home."
    :chasing_itself | :not_a_lure => "{dog.title} can't be sent after that."
  }
}

pub fn aiming(pack: Pack, dog: Dog, tool: Tool) -> Text {
  question = if tool == :toy {
    "Which dog should {dog.title} chase?"
  } else {
    "Where should {dog.title} run?"
  }

  train = followers(pack, dog)
  if train.is_empty() { return "{question} No dog will follow." }

  wanted = train.filter(other => pack.wanted.has(other)).map(other => other.title)
  including = if wanted.is_empty() { "" } else { ", including {wanted.join(" and ")}" }
  "{question} {train.size.with_noun("dog", "dogs")} will follow{including}."
}
