import test_tabs { BrowserTab, css, wait }
import ./driver { open_game, play, push }
import ./trip { Stretch }

with test_tabs

fn faces(tab: BrowserTab) -> List<Text?> {
  ["left", "right"].map(side => tab.attribute(css(".sibling.{side}"), "data-expression"))
}

test "whoever scores is delighted and says so, and the other sulks" {
  tab = open_game("ABC JKLDOGMNP XY")
  expect faces(tab) == ["thinking", "calm"] and tab.count(css(".bubble")) == 0
  play(tab, "A")
  expect faces(tab) == ["delighted", "sulking"]
  expect tab.texts(css(".bubble.left")) == ["DOG! Too easy."]
  expect tab.count(css(".bubble.right")) == 0
}

test "at the end the winner is the happy one, whoever pushed last" {
  tab = open_game("ABC JKLDOGMNP XY", road: [:straight, :straight])
  play(tab, "A")
  play(tab, "X")
  expect faces(tab) == ["delighted", "sulking"]
}

test "with reduced motion, a bubble leaves the bend's sign clear, and a pick doesn't bring it back" {
  set_time_limit(120s)
  road = List.filled_by(12, turn => if turn == 5 { Stretch.bend(:left) } else { :straight })
  tab = open_game("BCDGHMN GCPLGNETB DGLMNPT", road: road, destination: :pool)
  tab.set_reduced_motion(true)
  tab.resize(320, 640)
  for _ in 0..5 {
    tab.click(css(".lap.active button:first-child"))
    push(tab)
  }

  expect tab.texts(css(".bubble")) == ["Stop breathing my air."]
  wait(4s)
  expect tab.texts(css(".bubble")) == [] and tab.is_visible(css(".sign"))
  tab.click(css(".lap.active button:first-child"))
  expect tab.texts(css(".bubble")) == []
}
