// How the page puts the state of the park into words.
import ./rules/advice { Advice }
import ./rules/dogs { Dog }
import ./rules/forecasts
import ./rules/pack { Pack, Refusal, Target }
import ./rules/puzzles { Puzzle }
import ./rules/session { NoTakeBack, Session, ToolRefusal }
import ./rules/tools { Tool }

const likes_shown = 3

// A player who reads a dog's name in the line under the park has to be able to find that dog. The
// line may be advice, an aim, a refusal or a puzzle's hint, which is free text, so only its own
// words can say whom it names.
pub fn dogs_named_in(sentence: Str) -> List<Dog> {
  Dog.all.filter(dog => sentence.contains(dog.title))
}

pub fn target(dog: Dog, chased: Target) -> Str {
  match chased {
    :dog(other) => other.title
    :ball => "the ball"
    :keeper => "you"
    :owner => dog.owner
    :tail => "own tail"
  }
}

// The top of a dog's list, without those that have gone home.
pub fn likes(pack: Pack, dog: Dog) -> Text {
  names = pack.favorites_of(dog).filter(other => pack.is_loose(other)).map(other => other.title)
  if names.is_empty() { return "likes {dog.owner}" }
  if names.size <= likes_shown { return "likes {names.join(", ")}" }
  "likes {names[..likes_shown].join(", ")}…"
}

pub fn next_pick(session: Session, dog: Dog) -> Text {
  pick = forecasts.next_pick(session, dog)
    else return "{dog.title} is after {chosen(dog, session.park.pack.target_of(dog))}, and has no next pick."

  sentence = "{dog.title}'s next pick is {chosen(dog, pick.choice)}."
  if pick.hidden.is_empty() { return sentence }
  "{sentence} Hidden by a bush: {pick.hidden.map(other => other.title).join(", ")}."
}

fn chosen(dog: Dog, choice: Target) -> Text {
  match choice {
    :owner => "its owner, {dog.owner}"
    :tail => "its own tail"
    else => target(dog, choice)
  }
}

pub fn refusal(dog: Dog, reason: Refusal) -> Text {
  match reason {
    :knows_the_trick => "{dog.title} has seen {dog.owner}, and won't fall for that. Lure a dog that {dog.title} is following."
    :gone_home => "That dog has gone home."
    :chasing_itself | :not_a_lure => "{dog.title} can't be sent after that."
  }
}

pub fn tool_refusal(reason: ToolRefusal) -> Text {
  match reason {
    :not_in_ration(tool) => "This puzzle has no {tool.title.lower_ascii()}."
    :none_left(tool) =>
      "You have no {tool.title.lower_ascii()} left. Try again to get your tools back."
    :being_shown => "You're watching a solution. Try again to make your own moves."
  }
}

pub const no_dog_for_gate = "To throw to a gate, take the ball and pick a dog first."

pub const no_mark_to_throw_to =
  "To throw by the keys, take the ball, pick a dog and aim with the arrow keys first."

pub fn no_holder_for_toy(dog: Dog) -> Text {
  "The toy has to go to another dog: the one that {dog.title} should chase."
}

pub fn no_take_back(reason: NoTakeBack) -> Text {
  match reason {
    :no_move => "There's nothing to take back, since you haven't made a move."
    :only_one => "There's nothing to take back, since you can go back one move only."
    :park_has_run => "That move is final, because the park has run since you made it."
    :gone_home(dog) => "{dog.title} has gone home, so that move can't be taken back."
    :being_shown => "You're watching a solution, so there's no move of yours to take back."
    :game_over => "The game is over, so there's nothing to take back."
  }
}

pub fn aiming(pack: Pack, dog: Dog, tool: Tool, followers: [Dog]) -> Text {
  // Its owner may have come since it was picked.
  if tool == :ball and pack.refusal(dog, :ball) is some(reason) { return refusal(dog, reason) }

  question = if tool == :toy {
    "Which dog should {dog.title} chase?"
  } else {
    "Where should {dog.title} run?"
  }

  if followers.is_empty() { return "{question} No dog will follow." }

  wanted = followers.filter(other => pack.wanted.has(other)).map(other => other.title)
  including = if wanted.is_empty() { "" } else { ", including {wanted.join(" and ")}" }
  "{question} {followers.size.with_noun("dog", "dogs")} will follow{including}."
}

pub fn advice(suggestion: Advice) -> Text {
  match suggestion {
    :wait => "Nothing needs you just now. Enjoy the walk."
    :open_loop =>
      "Nobody is waiting, but a loop will end in the mud. Whistle for one of its dogs to open it."
    :on_the_way(dog, gate) => "{dog.title} is on the way to {dog.owner} at {gate.title}."
    :may_stop_short(dog, gate) => "{dog.title} is coming, but may stop short of {dog.owner}. To be sure, throw the ball nearer to {gate.title}."
    :throw_ball(dog, gate, leader) => "{dog.owner} wants {dog.title}, whose arrows lead to {leader.title}. With the ball, drag from {leader.title} to {gate.title}."
    :throw_again(dog, gate, leader) => "{dog.owner} wants {dog.title}, but this throw won't last. With the ball, drag from {leader.title} to {gate.title}."
    :toss_toy(dog, leader) => "{dog.owner} wants {dog.title}, who follows no dog that will fetch. With the toy, drag from {dog.title} to {leader.title}."
  }
}

// While a solution is being shown, this tells of its latest move instead.
pub fn hint(session: Session, puzzle: Puzzle) -> Text {
  (layout, made) = (puzzle.layout(), session.moves.size)
  if not session.is_shown or made == 0 { return layout.hint }
  cue = layout.solution[made - 1]
  deed = match cue.lure {
    :ball(_) => "the ball is thrown for {cue.dog.title}"
    :toy(holder) => "the toy sets {cue.dog.title} on {holder.title}"
    :whistle => "the whistle brings {cue.dog.title} to heel"
  }

  "Move {made} of {layout.solution.size}: {deed}."
}

pub fn puzzle_verdict(session: Session, puzzle: Puzzle) -> Text {
  home = "{session.reunions.size} of {puzzle.layout().cast.size} home"
  if session.is_stuck() { return "{home}, and every tool is spent." }
  moves = session.moves.size.with_noun("move", "moves")
  if session.is_shown {
    return "{home} in {moves}. Solve it yourself to earn the stars."
  }

  "{home} in {moves}. Par is {puzzle.layout().par}."
}

pub fn caption(session: Session) -> Text {
  meters = session.sketch.meters_run().with_noun("meter", "meters")
  heaps = session.park.puddles.size.with_noun("heap", "heaps")
  title = match session.occasion {
    :outing(outing, seed) => "{outing.title} in park {seed}"
    :puzzle(puzzle) => "{puzzle.title}"
  }

  "{title}: {session.occasion.dogs().size} dogs, {meters} and {heaps}."
}
