import test_tabs { css, role, wait }
import ./driver { open_game, pick, play, status }
import ./seat { Side }

with test_tabs

// The icon is 24 wide, and this is its arrowhead with the tip at x = 4.
const left_arrowhead = "M9 14 4 9l5-5"

test "every bend is on the route from the start, and has a sign on its turn" {
  tab = open_game("ABC JKLMNOPQR XYZ", road: [:straight, :bend(:left), :bend(:right)])
  expect tab.is_visible(role(:img, "Turn 2: a bend slides everything left after Ned's move"))
  expect tab.is_visible(role(:img, "Turn 3: a bend slides everything right after Tess's move"))
  expect tab.count(css(".route .bend")) == 2 and tab.count(css(".sign")) == 0
  play(tab, "A")
  expect tab.texts(css(".sign")) == ["Bend after this move Everything slides left"]
  play(tab, "X")
  expect tab.texts(css(".sign")) == ["Bend after this move Everything slides right"]
}

test "the route counts the turns up to the arrival" {
  tab = open_game("ABC JKLMNOPQR XYZ", road: [:straight, :straight])
  expect tab.texts(css(".route p")) == ["Turn 1 of 2 to Grandma's"]
  expect tab.count(css(".passed")) == 0
  play(tab, "A")
  expect tab.texts(css(".route p")) == ["Turn 2 of 2 to Grandma's"]
  expect tab.count(css(".passed")) == 1 and tab.count(css(".passed:first-child")) == 1
  play(tab, "X")
  expect tab.texts(css(".route p")) == ["Arrived at Grandma's"]
}

test "a sign's arrow points the way that everything slides" {
  tab = open_game("ABC JKLMNOPQR XYZ", road: [:bend(:left), :bend(:right)])
  expect tab.attribute(css(".sign path"), "d")?.ends_with(left_arrowhead) == true
  play(tab, "A")
  expect tab.attribute(css(".sign path"), "d")?.ends_with(left_arrowhead) == false
}

test "a bend on the route has its pusher's color, and points the way that everything slides" {
  tab = open_game("ABC JKLMNOPQR XYZ", road: [:bend(:right), :bend(:left)])
  expect tab.count(css(".route li.left:first-child")) == 1
  expect tab.attribute(css(".route .left .bend path"), "d")?.ends_with(left_arrowhead) == false
  expect tab.attribute(css(".route .right .bend path"), "d")?.ends_with(left_arrowhead) == true
}

test "the car leans the way that was announced, and only during the bend" {
  toward = each(Side.left, :right)
  tab = open_game("ABC JKLMNOPQR XYZ", road: [:bend(toward), :straight])
  expect tab.texts(css(".caption"))[0].ends_with(", and the bend")
  pick(tab, "A")
  tab.click("Push")
  expect status(tab) == "Tess pushes…" and tab.attribute(css(".car"), "data-swerve") is none
  wait(1s)
  expect status(tab) == "Hold on! Here's the bend."
  expect tab.attribute(css(".car"), "data-swerve") == toward.name
  wait(1s)
  expect tab.attribute(css(".car"), "data-swerve") is none
  expect tab.texts(css(".caption")) == ["How the row will read after one tile or two"]
}

test "the keyboard can reach the words that explain a bend" {
  tab = open_game("ABC JKLMNOPQR XYZ", road: [:straight, :bend(:left)])
  tab.press_in("New trip", "tab")
  wait(1s)
  expect tab.texts(role(:tooltip)) == ["Turn 2: a bend slides everything left after Ned's move"]
}
