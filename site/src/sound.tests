import test_tabs
import ./driver { open_game, play }

type SilentSpeaker {}

SilentSpeaker is Speaker {
  fn play(self, _from_pitch: F64, _to_pitch: F64, _length: F64, _delay: F64) {}
}

with test_tabs, Speaker = SilentSpeaker {}

test "a turn is heard only while the sound is on" {
  tab = open_game("ABCD JDOGMNPQR XY", road: [:bend(:right), :straight])
  is_on = each(true, false)
  tab.click("Sound")
  if not is_on { tab.click("Sound") }
  play(tab, "C")

  // There's a pick, four clacks, a drop, a bend and a note for each letter of DOG.
  expect Speaker.play.calls.size == if is_on { 10 } else { 0 }
}
