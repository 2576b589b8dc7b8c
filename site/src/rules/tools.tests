import ./pack { Refusal }
import ./samples { park_of, run_for }

fn trio() -> Park {
  park_of([
    (:biscuit, :noodle, 0.0, -80.0),
    (:noodle, :pepper, 70.0, 40.0),
    (:pepper, :biscuit, -70.0, 40.0),
  ])
}

test "the ball draws a whole train, and when it's gone the leader goes back to its favorite" {
  var park = trio()
  use_lure(edit park, :biscuit, :ball(point(-300.0, -200.0)))
  run_for(edit park, 6.0)
  expect park.pack.target_of(:biscuit) == :ball and park.puddles.is_empty()
  expect park.bodies.all((_, body) => distance(body.spot, point(-300.0, -200.0)) < 70.0)
  run_for(edit park, 1.5)
  expect park.pack.target_of(:biscuit) == :dog(:noodle)
}

test "a ball that's thrown over the fence lands inside it" {
  var park = trio()
  use_lure(edit park, :biscuit, :ball(point(5000.0, 100.0)))
  run_for(edit park, 1.0)
  expect park.goal_of(:biscuit) == point(416.0, 100.0)
}

test "there's one ball, so throwing it for another dog takes it from the first" {
  var park = trio()
  use_lure(edit park, :biscuit, :ball(point(0.0, 0.0)))
  use_lure(edit park, :pepper, :ball(point(0.0, 0.0)))
  expect park.pack.targets.values() == [:dog(:noodle), :dog(:pepper), :ball]
}

test "a refused throw leaves the ball with the dog that had it" {
  var park = trio()
  use_lure(edit park, :biscuit, :ball(point(0.0, 0.0)))
  expect park.pack.admit_owner(:pepper, :oak)
  expect use_lure(edit park, :pepper, :ball(point(9.0, 9.0))) fails Refusal.knows_the_trick
  expect park.pack.chaser_of(:ball) == Dog.biscuit
}

test "the toy sets one dog on another for good" {
  var park = trio()
  use_lure(edit park, :biscuit, :toy(:pepper))
  run_for(edit park, 20.0)
  expect park.pack.targets.values() == [:dog(:pepper), :dog(:pepper), :dog(:biscuit)]
}

test "a whistled dog walks at heel for ten seconds" {
  var park = trio()
  use_lure(edit park, :noodle, :whistle)
  run_for(edit park, 9.9)
  expect park.pack.target_of(:noodle) == :keeper
  expect distance(park.body(:noodle).spot, park.keeper_spot()) < 80.0
  run_for(edit park, 0.2)
  expect park.pack.target_of(:noodle) == :dog(:pepper)
}

test "however a lure leaves, its dog passes over a best friend who is behind a bush" {
  lure = each(Lure.whistle, Lure.ball(point(-300.0, 0.0)))
  var park = trio()
  use_lure(edit park, :biscuit, lure)
  park.body(:biscuit).spot = point(-300.0, 0.0)
  park.body(:noodle).spot = point(-50.0, 0.0)
  park.body(:pepper).spot = point(-300.0, 200.0)

  is_taken_away = each(true, false)
  if is_taken_away {
    use_lure(edit park, :pepper, lure)
  } else {
    park.kit.ball.spent = 1.0
    park.kit.whistle.spent = 1.0
    park.advance(0.02)
  }

  expect park.pack.target_of(:biscuit) == :dog(:pepper)
}
