// The player's three ways to change a dog's target.
import ./chains { followers }
import ./dogs { Dog }
import ./grounds { Point, distance, on_lawn, point }
import ./pack { Target }
import ./park { Park }

const flight_seconds = 0.6
const catching_distance = 34.0
const heeling_seconds = 10.0

// A dog shows the ball off for longer to a larger audience, so a long train has time to arrive.
fn chewing_seconds(audience: Int) -> F64 { 3.0 + 0.5 * F64(audience) }

pub table Tool | title: Str    | hint: Str {
  ball         | "Ball"        | "Drag from a dog to any spot"
  toy          | "Squeaky toy" | "Drag from a dog to another"
  whistle      | "Whistle"     | "Pick a dog to follow you"
}

// The ball sends a dog to a spot, the toy sets it on the dog that the toy is tossed to, and the
// whistle brings it to the keeper's heel.
pub type Lure = ball(Point) | toy(Dog) | whistle

pub fn Lure.target(self) -> Target {
  match self {
    :ball(_) => :ball
    :toy(holder) => :dog(holder)
    :whistle => :keeper
  }
}

pub fn Lure.tool(self) -> Tool {
  match self {
    :ball(_) => :ball
    :toy(_) => :toy
    :whistle => :whistle
  }
}

pub data Flight { from: Point = point(0.0, 0.0), age: F64 = 0.0 }

pub fn Flight.progress(self) -> F64 { min(@age / flight_seconds, 1.0) }

// The ball and the whistle are used up as `spent` goes from 0 to 1.
pub data Ball { flight: Flight = Flight {}, landing: Point = point(0.0, 0.0), spent: F64 = 0.0 }
pub data Whistle { spent: F64 = 0.0 }

// The toy is only a picture, of a toss to `holder`.
pub data Toy { flight: Flight = Flight {}, holder: Dog? = none }

// The last use of each tool. Only the pack says whether a dog is still after it.
pub data Kit { ball: Ball = Ball {}, toy: Toy = Toy {}, whistle: Whistle = Whistle {} }

pub fn Ball.spot(self) -> Point { @flight.from.mix(@landing, @flight.progress()) }

pub spec fn Kit.is_used_up(self, target: Target) -> Bool {
  (target == :ball and @ball.spent >= 1.0) or (target == :keeper and @whistle.spent >= 1.0)
}

pub fn use_lure(edit park: Park, dog: Dog, lure: Lure) {
  claim succeeds == ((old park.pack).refusal(dog, lure.target()) is none)
  claim if fails { identical(park, old park) } else { park.pack.targets.get(dog) == lure.target() }

  // No other dog's target changes, unless the ball or the whistle has just been taken from it.
  claim every other, target in old park.pack.targets {
    other == dog
      or park.pack.targets.get(other) == target
      or (target == lure.target() and target is :ball | :keeper)
  }

  // The dog that has lost it picks the highest favorite that it can see from where it stands.
  claim every other, target in old park.pack.targets {
    if succeeds and other != dog and target == lure.target() and target is :ball | :keeper {
      (old park.pack).is_best_choice(
        other,
        park.pack.targets.get(other),
        target,
        (old park).sight(),
      )
    }
  }

  claim identical(park.bodies, old park.bodies)
  claim park.pack.targets.keys() == (old park.pack.targets).keys()

  // A lure isn't lost at once because it was used up the last time.
  claim if succeeds { not park.kit.is_used_up(lure.target()) }

  // One tool never moves or uses up another, which some other dog may be after.
  claim lure is :ball(_) or identical(park.kit.ball, old park.kit.ball)
  claim lure is :toy(_) or identical(park.kit.toy, old park.kit.toy)
  claim lure is :whistle or identical(park.kit.whistle, old park.kit.whistle)

  // No move sends a dog or an owner away.
  claim park.pack.has_same_company(old park.pack)

  if park.pack.refusal(dog, lure.target()) is some(reason) { fail reason }
  if lure is not :toy(_) { park.pack.withdraw(lure.target(), park.sight()) }
  park.pack.redirect(dog, lure.target())

  flight = Flight { from: park.keeper_spot() }
  match lure {
    :ball(spot) => park.kit.ball = Ball { flight, landing: on_lawn(spot) }
    :toy(holder) => park.kit.toy = Toy { flight, holder }
    :whistle => park.kit.whistle = Whistle {}
  }
}

// How long the ball will last if `dog`, who is after it, runs straight to where it lands. None of
// it is used up until it has landed and been caught.
pub fn ball_seconds_left(park: Park, dog: Dog) -> F64 {
  to_land = (1.0 - park.kit.ball.flight.progress()) * flight_seconds
  to_catch = (distance(park.body(dog).spot, park.kit.ball.landing) - catching_distance) / dog.speed
  to_chew = (1.0 - park.kit.ball.spent) * chewing_seconds(followers(park.pack, dog).size)
  max(to_land, to_catch) + to_chew
}

// The ball leaves once it has had a good chew, and the whistle wears off.
pub fn advance(edit park: Park, seconds: F64) {
  claim park.pack.has_same_company(old park.pack) and identical(park.bodies, old park.bodies)
  claim every dog, target in old park.pack.targets {
    if park.kit.is_used_up(target) {
      (old park.pack).is_best_choice(dog, park.pack.targets.get(dog), target, (old park).sight())
    } else {
      park.pack.targets.get(dog) == target
    }
  }

  park.kit.ball.flight.age += seconds
  park.kit.toy.flight.age += seconds

  if park.pack.chaser_of(:ball) is some(dog) {
    is_near = distance(park.body(dog).spot, park.kit.ball.spot()) < catching_distance
    if is_near and park.kit.ball.flight.progress() == 1.0 {
      park.kit.ball.spent += seconds / chewing_seconds(followers(park.pack, dog).size)
    }

    if park.kit.ball.spent >= 1.0 { park.pack.withdraw(:ball, park.sight()) }
  }

  if park.pack.chaser_of(:keeper) is not none {
    park.kit.whistle.spent += seconds / heeling_seconds
    if park.kit.whistle.spent >= 1.0 { park.pack.withdraw(:keeper, park.sight()) }
  }
}
