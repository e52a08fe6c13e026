import test_tabs { BrowserTab, becomes_true, css, wait }
import ./driver { open_game, pick, pick_oldest, play, push_oldest }
import ./trip { Stretch }

with test_tabs

fn faces(tab: BrowserTab) -> List<Text?> {
  ["left", "right"].map(side => tab.attribute(css(".sibling.{side}"), "data-expression"))
}

test "whoever scores is delighted and says so, and the other sulks" {
  tab = open_game("ABC JKLDOGMNP XY")
  expect faces(tab) == ["thinking", "calm"] and tab.count(css(".bubble")) == 0
  play(tab, "A")
  expect faces(tab) == ["delighted", "sulking"]
  expect tab.texts(css(".bubble.left")) == ["DOG! Too easy."]
  expect tab.count(css(".bubble.right")) == 0
}

test "at the end the winner is the happy one, whoever pushed last" {
  tab = open_game("ABC JKLDOGMNP XY", road: [:straight, :straight])
  play(tab, "A")
  play(tab, "X")
  expect faces(tab) == ["delighted", "sulking"]
}

test "with reduced motion, a bubble leaves the bend's sign clear, and a pick doesn't bring it back" {
  set_time_limit(120s)
  road = List.filled_by(12, turn => if turn == 5 { Stretch.bend(:left) } else { :straight })
  tab = open_game("BCDGHMN GCPLGNETB DGLMNPT", road: road, destination: :pool)
  tab.set_reduced_motion(true)
  tab.resize(320, 640)
  for _ in 0..5 { push_oldest(tab) }

  expect tab.texts(css(".bubble")) == ["Stop breathing my air."]
  wait(4s)
  expect tab.texts(css(".bubble")) == [] and tab.is_visible(css(".sign"))
  pick_oldest(tab)
  expect tab.texts(css(".bubble")) == []
  expect tab.attribute(css(".route .bend"), "data-tip")
    == "Turn 6: a bend slides everything left after Ned's move"
}

// Reduced motion turns every animation off, so nothing may rely on one to come or to go.
test "with or without reduced motion, the page says the same, and a remark lasts three seconds" {
  set_time_limit(120s)
  (width, height) = each((320, 640), (667, 375), (1280, 800))
  var seen = List<List<Text>>()
  for is_reduced in [false, true] {
    tab = open_game("ABC JKLDOGMNP XY", road: [:straight, :straight, :bend(:left)])
    tab.set_reduced_motion(is_reduced)
    tab.resize(width, height)
    var screens = List<Text>()
    for letter in ["A", "X"] {
      pick(tab, letter)
      tab.click("Push")
      expect becomes_true(2s, () => tab.count(css(".bubble")) == 1)
      wait(2500ms)
      expect tab.texts(css(".bubble")).size == 1
      wait(600ms)
      expect tab.texts(css(".bubble")) == []
      screens.push(tab.screen())
    }

    seen.push(screens)
    tab.close()
  }

  expect seen[0] == seen[1]
}
