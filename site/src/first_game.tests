// The first game in README.md, which has to go just as it's shown there.
import test_tabs { BrowserTab, becomes_true, css, wait }
import ./player { advice, chases, click_all, open_puzzle }
import ./two_pairs { expect_as_opened }

with test_tabs

fn click_owner(tab: BrowserTab, words: Str) { tab.click(css(".gates b", text: words)) }

fn wait_until_shown(tab: BrowserTab, words: Str) {
  expect becomes_true(15s, () => tab.is_visible(words))
}

test "the README's first game goes as shown, for a quick reader and a slow one" {
  set_time_limit(240s)
  reading_time = each(0s, 12s)
  tab = open_puzzle(:two_pairs)
  expect_as_opened(tab)
  expect tab.texts(css(".gates li")) == ["Cleo wants Pepper Oak Gate", "Dev wants Mochi Ivy Gate"]

  click_all(tab, ["Squeaky toy", "Pepper", "Noodle"])
  expect chases(tab)[0] == "Pepper → Noodle"
  click_all(tab, ["Ball", "Biscuit"])
  expect advice(tab) == "Where should Biscuit run? 3 dogs will follow, including Pepper and Mochi."
  click_owner(tab, "Cleo wants Pepper")
  tab.click("Resume")

  for (done, next) in [
    ("Pepper is home", "Dev wants Mochi"), ("Mochi is home", "Ben wants Noodle"),
  ] {
    wait_until_shown(tab, done)
    wait(reading_time)
    tab.click("Biscuit")
    click_owner(tab, next)
  }

  for words in ["Noodle is home", "Ada wants Biscuit", "Biscuit → Ada", "Another puzzle"] {
    wait_until_shown(tab, words)
  }

  expect tab.texts(css("dialog h2")) == ["Two pairs is solved ★★★"]
  expect tab.texts(css(".verdict")) == ["4 of 4 home in 4 moves. Par is 4."]
}
