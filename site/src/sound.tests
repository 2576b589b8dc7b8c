import test_tabs { becomes_true, open_tab, wait }
import ./player { open_paused, run_for }

type FakeSpeaker { allows_sound: Bool }

FakeSpeaker is Speaker {
  fn is_allowed(self) -> Bool { @allows_sound }
  fn play(self, _sound: Sound) {}
}

fn heard() -> List<Sound> { Speaker.play.calls.map(call => call.args.sound) }

test "no sound is left waiting while the browser allows none"
    with test_tabs, Speaker = FakeSpeaker { allows_sound: false } {
  tab = open_tab("/?park=7")
  tab.set_frame_rate(5)
  tab.press("escape")
  wait(6s)
  expect tab.is_visible("Cleo wants Pepper") and heard() == []
}

test "each move, arrival and reunion has its own sound, unless the game is muted"
    with test_tabs, Speaker = FakeSpeaker { allows_sound: true } {
  is_quiet = each(false, true)
  tab = open_paused()
  if is_quiet { tab.click("Mute") }
  for label in ["Squeaky toy", "Biscuit", "Mochi", "Whistle", "Ziggy", "Ball"] { tab.click(label) }
  run_for(tab, 3s)
  for label in ["Mochi", "Throw to Cleo at Bell Gate", "Resume"] { tab.click(label) }
  expect becomes_true(10s, () => tab.is_visible("Pepper is home"))
  expect heard() == (if is_quiet { [] } else { [:squeak, :whistle, :call, :throw, :chime] })
}
