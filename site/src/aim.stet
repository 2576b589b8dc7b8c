// The move that the player is making. They pick a dog, and then say where the ball or the toy goes,
// either by one drag or by two clicks.
import ./clicks
import ./game
import ./rules/chains { followers }
import ./rules/dogs { Dog }
import ./rules/forecasts { pack_after_throw }
import ./rules/grounds { Gate, Point, distance, on_lawn }
import ./rules/tools { Lure, Tool }
import ./words

// The ball or the toy isn't thrown this near to the dog that's picked, so a drag can be called off.
const underfoot = 18.0

// How far one press of an arrow key moves the ball's mark.
const steering_step = 30.0

// `dog` is the one that a click there would pick.
data Press { pointer_id: Int, pixel: Point, dog: Dog?, made_the_pick: Bool, is_repeat: Bool }

pub var tool = Tool.ball
pub var notice: Text? = none
var picked: Dog? = none
var pointer: Point? = none
var press: Press? = none

// The rows of the list that have the pointer and the focus.
var pointed_row: Dog? = none
var focused_row: Dog? = none
var is_focus_newer = false

// Where the arrow keys have put the ball's mark. The pointer takes it back as soon as it moves.
var steered: Point? = none

// The dog that was picked may be taken home while the player is still aiming.
pub live leader = if_loose(@picked)

pub live pointed: Dog? = if @pointer is some(spot) {
  game.session.park.dog_near(spot)
} else {
  if_loose(@pointed_row)
}

// The dog whose followers and next pick are shown.
pub live spotlit: Dog? = if @leader is not none {
  @leader
} else if if_loose(@focused_row) is some(dog) and (@is_focus_newer or @pointed is none) {
  dog
} else {
  @pointed
}

// The dogs that would follow it. The line counts these, and the lawn lights them.
pub live train = followers_of_spotlit() else []

fn followers_of_spotlit() -> List<Dog>? {
  dog = try @spotlit
  pack = if @is_aiming_ball {
    try pack_after_throw(game.session.park, dog)
  } else {
    game.session.park.pack
  }

  followers(pack, dog)
}

fn if_loose(dog: Dog?) -> Dog? {
  if game.session.park.pack.is_loose(try dog) { dog } else { none }
}

pub fn point_at_row(dog: Dog?) {
  @pointed_row = dog
  if dog is not none { @is_focus_newer = false }
}

pub fn focus_row(dog: Dog?) {
  @focused_row = dog
  @is_focus_newer = true
}

pub live is_aiming_ball = @tool == :ball and @leader is not none

// Where the ball or the toy would go if the player let go now.
pub fn landing() -> Point? {
  if @steered is some(mark) { return mark }
  spot = try @pointer
  park = game.session.park
  if @tool == :toy and park.dog_near(spot, except: @leader) is some(holder) {
    return park.body(holder).spot
  }

  on_lawn(spot)
}

pub fn take_up(new_tool: Tool) {
  cancel()
  @tool = new_tool
}

pub fn cancel() {
  @picked = none
  @press = none
  @steered = none
  @notice = none
}

// The second click of a double click may pick a dog or call an aim off, but makes no move.
pub fn choose_dog(dog: Dog, is_repeat: Bool) {
  if @leader == dog { return cancel() }
  is_move = @tool == :whistle or (@tool == :toy and @leader is not none)
  if is_repeat and is_move { return }
  if game.session.tool_refusal(@tool) is some(reason) { return refuse(words.refusal(dog, reason)) }
  @notice = none
  match @tool {
    :whistle => make_move(dog, :whistle)
    :toy => if @leader is some(leader) { make_move(leader, :toy(dog)) } else { @picked = dog }
    :ball => {
      if game.session.park.pack.refusal(dog, :ball) is some(reason) {
        refuse(words.refusal(dog, reason))
      } else {
        @picked = dog
      }
    }
  }
}

pub fn choose_gate(gate: Gate, is_repeat: Bool) {
  if is_repeat { return }
  if @tool == :ball and @leader is some(dog) { return make_move(dog, :ball(gate.spot())) }
  refuse("To throw to a gate, take the ball and pick a dog first.")
}

// `way` is a direction in the park.
pub fn steer(way: Point) {
  dog = @leader else return
  mark = landing() else game.session.park.body(dog).spot
  @steered = on_lawn(mark + way * steering_step)
}

pub fn throw_to_mark() {
  if @is_aiming_ball and @leader is some(dog) and landing() is some(mark) {
    return make_move(dog, :ball(mark))
  }

  refuse("To throw by the keys, take the ball, pick a dog and aim with the arrow keys first.")
}

fn choose_spot(spot: Point) {
  dog = @leader else return
  if distance(spot, game.session.park.body(dog).spot) < underfoot {
    cancel()
  } else if @tool == :ball {
    make_move(dog, :ball(spot))
  } else if game.session.park.dog_near(spot, except: dog) is some(holder) {
    make_move(dog, :toy(holder))
  } else {
    refuse("The toy has to go to another dog: the one that {dog.title} should chase.")
  }
}

fn make_move(dog: Dog, lure: Lure) {
  cancel()
  game.use_lure(dog, lure) catch reason { refuse(words.refusal(dog, reason)) }
}

// If there's nothing to take back, nothing changes, so an aim goes on.
pub fn take_back() {
  game.take_back() catch reason { return explain(words.no_take_back(reason)) }
  cancel()
}

fn refuse(sentence: Str) {
  cancel()
  explain(sentence)
}

action explain(sentence: Text) {
  restart if running

  @notice = sentence
  await sleep(5s)
  @notice = none
}

// Only the first finger that's down counts.
fn is_stray(pointer_id: Int) -> Bool { @press is some(held) and held.pointer_id != pointer_id }

pub fn press_at(event: PointerEvent, spot: Point) {
  if is_stray(event.id) { return }
  held = Press {
    pointer_id: event.id,
    pixel: clicks.position_of(event),
    dog: game.session.park.dog_near(spot),
    made_the_pick: @leader is none,
    is_repeat: clicks.begins_repeat(event),
  }

  if held.made_the_pick and held.dog is some(dog) { choose_dog(dog, held.is_repeat) }
  @pointer = spot
  @is_focus_newer = false
  @press = held
}

pub fn move_to(pointer_id: Int, spot: Point?) {
  if is_stray(pointer_id) { return }
  @pointer = spot
  if spot is none { return }
  @steered = none
  @is_focus_newer = false
}

pub fn release_at(event: PointerEvent, spot: Point) {
  if is_stray(event.id) { return }
  held = @press.take() else return
  if not clicks.is_click(held.pixel, clicks.position_of(event)) { return choose_spot(spot) }
  if held.made_the_pick { return }
  if held.dog is some(dog) and @leader == dog { return cancel() }
  if not held.is_repeat { choose_spot(spot) }
}
