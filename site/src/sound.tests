import test_tabs { open_tab, wait }

type FakeSpeaker { allows_sound: Bool }

FakeSpeaker is Speaker {
  fn is_allowed(self) -> Bool { @allows_sound }
  fn play(self, _sound: Sound) {}
}

fn heard() -> List<Sound> { Speaker.play.calls.map(call => call.args.sound) }

test "no sound is left waiting while the browser allows none"
    with test_tabs, Speaker = FakeSpeaker { allows_sound: false } {
  tab = open_tab("/?park=7")
  tab.set_frame_rate(5)
  tab.press("escape")
  wait(6s)
  expect tab.is_visible("Cleo wants Pepper") and heard() == []
}
