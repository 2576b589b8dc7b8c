import test_tabs { BrowserTab, becomes_true, css, wait }
import ./player { advice, chases, click_all, drag, open_paused, run_for, start_of }
import ./rules/grounds { Gate }

with test_tabs

// Who wants which dog at which gate, beginning with the owner who has waited longest.
fn waiting(tab: BrowserTab) -> List<Text> { tab.texts(css(".gates button span:first-child")) }

test "the list gives each dog's target and favorites" {
  tab = open_paused()
  expect chases(tab) == [
    "Biscuit → Waffles", "Noodle → Ziggy", "Pepper → Mochi", "Mochi → Noodle", "Ziggy → Biscuit",
    "Waffles → Pepper",
  ]
  expect tab.texts(css("#about-waffles small")) == ["likes Pepper, Noodle, Ziggy…"]
  expect tab.texts(css(".gates li")) == ["Nobody yet"]
}

test "the rows work all three tools" {
  tab = open_paused()
  for label in ["Squeaky toy", "Biscuit", "Mochi", "Whistle", "Ziggy", "Ball"] { tab.click(label) }
  run_for(tab, 3s)
  tab.click("Throw to Cleo at Bell Gate")
  expect advice(tab) == "To throw to a gate, take the ball and pick a dog first."
  tab.press_in("Noodle", "enter")
  tab.press_in("Throw to Cleo at Bell Gate", "enter")
  expect chases(tab) == [
    "Biscuit → Mochi", "Noodle → the ball", "Pepper → Mochi", "Mochi → Noodle", "Ziggy → you",
    "Waffles → Pepper",
  ]
}

test "a wanted dog is marked, and won't come for the ball or the whistle" {
  tab = open_paused()
  run_for(tab, 5.7s)
  expect tab.texts(css(".gates li")) == ["Cleo wants Pepper Bell Gate 3 s"]
  expect tab.texts(css("button:has(.wanted) b")) == ["Pepper"]
  for tool in ["Ball", "Whistle"] {
    tab.click(tool)
    tab.click("Pepper")
    expect advice(tab).starts_with("Pepper has seen Cleo") and chases(tab)[2] == "Pepper → Mochi"
  }
}

test "a train brings Pepper home, and Waffles, who was chasing her, picks the next favorite" {
  tab = open_paused()
  drag(tab, start_of(:ziggy), Gate.bell.spot())
  run_for(tab, 3s)
  expect advice(tab) == "Pepper is on the way to Cleo at Bell Gate."
  expect tab.texts(css(".score")) == ["0 of 6 home $0"]
  run_for(tab, 4.5s)
  expect chases(tab) == [
    "Biscuit → Waffles", "Noodle → Ziggy", "Pepper is home", "Mochi → Noodle", "Ziggy → the ball",
    "Waffles → Noodle",
  ]
  expect tab.texts(css("#about-waffles small")) == ["likes Noodle, Ziggy, Biscuit…"]

  // That's $1, with $5 for speed, $5 for a spotless coat, and $3 for the dogs ahead.
  expect tab.texts(css(".score")) == ["1 of 6 home $14"] and tab.is_disabled("Pepper")
}

test "the aim is dropped if the dog goes home in the meantime" {
  set_time_limit(120s)
  tab = open_paused()
  drag(tab, start_of(:ziggy), Gate.bell.spot())
  run_for(tab, 5.4s)
  tab.click("Squeaky toy")
  tab.click("Pepper")
  expect advice(tab).starts_with("Which dog should Pepper chase?")
  run_for(tab, 20s)
  expect chases(tab)[2] == "Pepper is home" and not advice(tab).contains("Pepper")
}

test "a dog that's set on a train whose ball is nearly gone needs a fresh throw, and then gets home" {
  set_time_limit(120s)
  tab = open_paused()
  tab.click("Resume")
  expect becomes_true(3s, () => tab.is_visible("Cleo wants Pepper"))
  click_all(tab, ["Pause", "Whistle", "Mochi", "Ball", "Biscuit", "Throw to Cleo at Bell Gate"])
  tab.click("Resume")
  expect becomes_true(7s, () => tab.is_visible("6 s"))
  click_all(tab, ["Pause", "Squeaky toy", "Pepper", "Biscuit"])
  expect advice(tab)
    == "Cleo wants Pepper, but this throw won't last. With the ball, drag from Biscuit to Bell Gate."

  click_all(tab, ["Ball", "Biscuit", "Throw to Cleo at Bell Gate"])
  expect advice(tab) == "Pepper is on the way to Cleo at Bell Gate."
  tab.click("Resume")
  expect becomes_true(5s, () => tab.is_visible("Pepper is home"))
}

test "the owners of an evening rush come six seconds apart, as the park's number deals them" {
  set_time_limit(120s)
  tab = open_paused(outing: :evening)
  owners: List<Text> = [
    "Mina wants Pip Ivy Gate",
    "Hana wants Fifi Mill Gate",
    "Femi wants Waffles Rose Gate",
  ]
  for count, time in [1.5s, 1.5s, 6s, 6s] {
    run_for(tab, time)
    expect waiting(tab) == owners[..count]
  }
}

test "two wanted dogs that are set on each other are said to need the toy" {
  set_time_limit(120s)
  tab = open_paused(outing: :noon)
  run_for(tab, 10s)
  expect waiting(tab) == ["Hana wants Fifi Ivy Gate", "June wants Olive Pond Gate"]
  click_all(tab, ["Squeaky toy", "Fifi", "Olive"])
  wait(1s)
  click_all(tab, ["Olive", "Fifi"])
  expect advice(tab)
    == "Hana wants Fifi, who follows no dog that will fetch. With the toy, drag from Fifi to Noodle."
}
