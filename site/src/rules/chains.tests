import ./samples { pack_of }

// Mochi runs after a loop of three.
fn loop_with_a_tail() -> Pack {
  pack_of([(:biscuit, :noodle), (:noodle, :pepper), (:pepper, :biscuit), (:mochi, :noodle)])
}

test "a dog that runs after a loop isn't in it" {
  pack = loop_with_a_tail()
  expect chain_from(pack, :biscuit).ahead == [:noodle, :pepper]
  expect chain_from(pack, :biscuit).is_loop()
  expect chain_from(pack, :mochi).ahead == [:noodle, :pepper, :biscuit]
  expect not chain_from(pack, :mochi).is_loop() and not chain_from(pack, :mochi).is_led()
  expect followers(pack, :mochi).is_empty()
}

test "the ball opens a loop into a train" {
  var pack = loop_with_a_tail()
  pack.redirect(:pepper, :ball)
  expect chain_from(pack, :mochi) == Chain { dog: :mochi, ahead: [:noodle, :pepper], end: :ball }
  expect chain_from(pack, :biscuit).is_led() and not chain_from(pack, :biscuit).is_loop()
  expect followers(pack, :pepper) == [:biscuit, :noodle, :mochi]
  expect followers(pack, :noodle) == [:biscuit, :mochi]
}
