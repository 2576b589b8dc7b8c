// The move that the player is making. They pick a dog, and then say where the ball or the toy goes,
// either by one drag or by two clicks.
import ./clicks { Press }
import ./game
import ./rules/chains
import ./rules/dogs { Dog }
import ./rules/forecasts { pack_after_throw }
import ./rules/grounds { Gate, Point, distance, on_lawn }
import ./rules/pack { Refusal }
import ./rules/session { ToolRefusal }
import ./rules/tools { Lure, Tool }
import ./words

// The ball or the toy isn't thrown this near to the dog that's picked, so a drag can be called off.
const underfoot = 18.0

// How far one press of an arrow key moves the ball's mark.
const steering_step = 30.0

// A press on the lawn that hasn't been let go. `dog` is the one that a click there would pick, and
// `was_aiming` says whether a dog had been picked before it.
data Hold { pointer_id: Int, press: Press, dog: Dog?, was_aiming: Bool }

// What a click asks for. `send_to` has the spot where the picked dog's ball or toy should go.
type Request =
  | pick(Dog)
  | whistle(Dog)
  | toss(chaser: Dog, holder: Dog)
  | throw_to(Gate)
  | send_to(Point)

pub var tool = Tool.ball
pub var notice: Text? = none
var picked: Dog? = none
var pointer: Point? = none
var hold: Hold? = none

// The rows of the list that have the pointer and the focus.
var pointed_row: Dog? = none
var focused_row: Dog? = none
var is_focus_newer = false

// Where the arrow keys have put the ball's mark. The pointer takes it back as soon as it moves.
var steered: Point? = none

// The dog that was picked may be taken home while the player is still aiming.
pub live leader = if_loose(@picked)

pub live pointed: Dog? = if @pointer is some(spot) {
  game.session.park.dog_near(spot)
} else {
  if_loose(@pointed_row)
}

// The dog whose followers and next pick are shown.
pub live spotlit: Dog? = if @leader is not none {
  @leader
} else if if_loose(@focused_row) is some(dog) and (@is_focus_newer or @pointed is none) {
  dog
} else {
  @pointed
}

// The dogs that would follow it. The line counts these, and the lawn lights them.
pub live followers = followers_of_spotlit() else []

fn followers_of_spotlit() -> List<Dog>? {
  dog = try @spotlit
  pack = if @is_aiming_ball {
    try pack_after_throw(game.session.park, dog)
  } else {
    game.session.park.pack
  }

  chains.followers(pack, dog)
}

fn if_loose(dog: Dog?) -> Dog? {
  if game.session.park.pack.is_loose(try dog) { dog } else { none }
}

pub fn point_at_row(dog: Dog?) {
  @pointed_row = dog
  if dog is not none { @is_focus_newer = false }
}

pub fn focus_row(dog: Dog?) {
  @focused_row = dog
  @is_focus_newer = true
}

pub live is_aiming_ball = @tool == :ball and @leader is not none

// Where the ball or the toy would go if the player let go now.
pub fn landing() -> Point? {
  if @steered is some(mark) { return mark }
  spot = try @pointer
  park = game.session.park
  if @tool == :toy and park.dog_near(spot, except: @leader) is some(holder) {
    return park.body(holder).spot
  }

  on_lawn(spot)
}

pub fn take_up(new_tool: Tool) {
  cancel()
  @tool = new_tool
}

pub fn cancel() {
  @picked = none
  @hold = none
  @steered = none
  @notice = none
}

pub fn click_dog(dog: Dog, is_repeat: Bool) {
  request: Request = match (@tool, @leader) {
    (:whistle, _) => :whistle(dog)
    (:toy, some(chaser)) => :toss(chaser, dog)
    else => :pick(dog)
  }

  click(request, dog, is_repeat)
}

pub fn click_gate(gate: Gate, is_repeat: Bool) { click(:throw_to(gate), none, is_repeat) }

// Every click on the lawn or in the lists comes through here. `clicked` is the dog that it's on.
fn click(request: Request, clicked: Dog?, is_repeat: Bool) {
  // A click on the dog that's already picked calls the aim off.
  if clicked is some(dog) and @leader == dog { return cancel() }

  // The second click of a double click may pick a dog, but makes no move.
  if is_repeat and request is not :pick(_) { return }

  match request {
    :pick(dog) => pick(dog)
    :whistle(dog) => whistle_for(dog)
    :toss(chaser, holder) => make_move(chaser, :toy(holder))
    :throw_to(gate) => throw_to(gate)
    :send_to(spot) => send_to(spot)
  }
}

fn pick(dog: Dog) {
  if game.session.tool_refusal(@tool) is some(reason) { return refuse(words.tool_refusal(reason)) }
  if @tool == :ball and game.session.park.pack.refusal(dog, :ball) is some(reason) {
    return refuse(words.refusal(dog, reason))
  }

  @notice = none
  @picked = dog
}

// A whistle that can't be used is refused here, so that trying it doesn't put off the idle pause.
fn whistle_for(dog: Dog) {
  if game.session.tool_refusal(@tool) is some(reason) { return refuse(words.tool_refusal(reason)) }
  make_move(dog, :whistle)
}

fn throw_to(gate: Gate) {
  if @tool == :ball and @leader is some(dog) { return make_move(dog, :ball(gate.spot())) }
  refuse(words.no_dog_for_gate)
}

// `way` is a direction in the park.
pub fn steer(way: Point) {
  dog = @leader else return
  mark = landing() else game.session.park.body(dog).spot
  @steered = on_lawn(mark + way * steering_step)
}

pub fn throw_to_mark() {
  if @is_aiming_ball and @leader is some(dog) and landing() is some(mark) {
    return make_move(dog, :ball(mark))
  }

  refuse(words.no_mark_to_throw_to)
}

fn send_to(spot: Point) {
  dog = @leader else return
  if distance(spot, game.session.park.body(dog).spot) < underfoot {
    cancel()
  } else if @tool == :ball {
    make_move(dog, :ball(spot))
  } else if game.session.park.dog_near(spot, except: dog) is some(holder) {
    make_move(dog, :toy(holder))
  } else {
    refuse(words.no_holder_for_toy(dog))
  }
}

fn make_move(dog: Dog, lure: Lure) {
  cancel()
  game.make_move(dog, lure) catch failure {
    match failure {
      Refusal(reason) => refuse(words.refusal(dog, reason))
      ToolRefusal(reason) => refuse(words.tool_refusal(reason))
    }
  }
}

// If there's nothing to take back, nothing changes, so an aim goes on.
pub fn take_back() {
  game.take_back() catch reason { return explain(words.no_take_back(reason)) }
  cancel()
}

fn refuse(sentence: Str) {
  cancel()
  explain(sentence)
}

action explain(sentence: Text) {
  restart if running

  @notice = sentence
  await sleep(5s)
  @notice = none
}

// Only the first finger that's down counts.
fn is_stray(pointer_id: Int) -> Bool { @hold is some(held) and held.pointer_id != pointer_id }

pub fn press_at(event: PointerEvent, spot: Point) {
  if is_stray(event.id) { return }
  held = Hold {
    pointer_id: event.id,
    press: Press(event),
    dog: game.session.park.dog_near(spot),
    was_aiming: @leader is not none,
  }

  // With no dog picked, a press counts as a click at once, so that a drag can go on from it.
  if not held.was_aiming and held.dog is some(dog) { click_dog(dog, held.press.is_repeat) }
  @pointer = spot
  @is_focus_newer = false
  @hold = held
}

pub fn move_to(pointer_id: Int, spot: Point?) {
  if is_stray(pointer_id) { return }
  @pointer = spot
  if spot is none { return }
  @steered = none
  @is_focus_newer = false
}

pub fn release_at(event: PointerEvent, spot: Point) {
  if is_stray(event.id) { return }
  held = @hold.take() else return
  if not held.press.is_click(clicks.position_of(event)) { return send_to(spot) }
  if held.was_aiming { click(:send_to(spot), held.dog, held.press.is_repeat) }
}
