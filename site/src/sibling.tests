import test_tabs { BrowserTab, css }
import ./driver { open_game, play }

with test_tabs

fn faces(tab: BrowserTab) -> List<Text?> {
  ["left", "right"].map(side => tab.attribute(css(".sibling.{side}"), "data-expression"))
}

test "whoever scores is delighted and says so, and the other sulks" {
  tab = open_game("ABC JKLDOGMNP XY")
  expect faces(tab) == ["thinking", "calm"] and tab.count(css(".bubble")) == 0
  play(tab, "A")
  expect faces(tab) == ["delighted", "sulking"]
  expect tab.texts(css(".bubble.left")) == ["DOG! Too easy."]
  expect tab.count(css(".bubble.right")) == 0
}

test "at the end the winner is the happy one, whoever pushed last" {
  tab = open_game("ABC JKLDOGMNP XY", road: [:straight, :straight])
  play(tab, "A")
  play(tab, "X")
  expect faces(tab) == ["delighted", "sulking"]
}
