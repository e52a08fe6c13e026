import test_tabs { BrowserTab, css, wait }
import ./dictionary { alphabet }
import ./driver { drawn, open_game, pick, saved_game, socket }

with test_tabs

fn press_all(tab: BrowserTab, keys: Str) {
  for key in keys.words() { tab.press(key) }
}

// Between turns the focus is on a disabled button, which mustn't swallow the next key.
test "turn after turn can be typed" {
  tab = open_game("ABC JKLMNOPQR XY")
  press_all(tab, "c a enter")
  wait(1s)
  press_all(tab, "y enter")
  wait(1s)
  expect drawn(tab) == "BC AJKLMNOPY XQR"
}

test "keys swap and take back, and letters that aren't in the lap do nothing" {
  tab = open_game("ABC JKLMNOPQR XY")
  arrow = each("left", "right")
  press_all(tab, "backspace x a b backspace c {arrow} enter")
  wait(1s)
  expect drawn(tab) == "B CAJKLMNOP XYQR"
}

test "typing a letter twice picks two of it, or puts back the only one" {
  tab = open_game("ABA JKLMNOPQR XY")
  press_all(tab, "b b")
  expect tab.count(css(".held")) == 0
  press_all(tab, "a a")
  expect tab.texts(css(".held")) == ["A", "A"]
}

test "Enter pushes after a click, but picks on a tile that was reached by the keyboard" {
  tab = open_game("ABC JKLMNOPQR XY")
  tab.press_in(socket("left", "C"), "enter")
  expect tab.is_focused(socket("left", "C"))
  pick(tab, "A")
  tab.press("enter")
  wait(1s)
  expect drawn(tab) == "B CAJKLMNOP XYQR"
}

test "typing doesn't reach the game through a dialog, or on the computer's turn" {
  tab = open_game("ABC JKLMNOPQR XY", opponent: :computer(:bored))
  tab.click("How to play")
  tab.press("a")
  expect tab.count(css(".held")) == 0
  tab.click("Got it")
  press_all(tab, "a enter")
  wait(1s)
  tab.press("x")
  expect tab.count(css(".held")) == 0
}

test "a key that's held down picks just once" {
  tab = open_game("ABA JKLMNOPQR XY")
  tab.key_down("a")
  tab.key_repeat("a")
  tab.key_up("a")
  expect tab.texts(css(".held")) == ["A"]
}

test "Enter still pushes after a lined-up tile has been clicked back into the lap" {
  tab = open_game("ABC JKLMNOPQR XY")
  pick(tab, "CA")
  wait(1s)
  tab.click(css(".held", text: "C"))
  tab.press("enter")
  wait(1s)
  expect drawn(tab) == "BC AJKLMNOPQ XYR"
}

test "Enter pushes what's lined up, however that was done and whatever was clicked since" {
  set_time_limit(120s)
  tab = open_game("TQS ARTJKLMNO XY")
  match each("typed", "clicked", "swapped", "shown") {
    "typed" => press_all(tab, "s t")
    "clicked" => pick(tab, "ST")
    "swapped" => {
      pick(tab, "TS")
      tab.click("Swap")
    }
    else => {
      tab.click("Hint")
      wait(1s)
      tab.click("Show it, 3 left")
    }
  }

  bystander: Str? = each(none, "h1", ".commentary", ".route p", ".chosen", ".words.left")
  if bystander is some(selector) { tab.click(css(selector)) }
  tab.press("enter")
  wait(1s)
  expect drawn(tab) == "Q STARTJKLM XYNO"
}

test "Enter on another button presses that one, and doesn't push" {
  tab = open_game("ABC JKLMNOPQR XY")
  pick(tab, "AB")
  tab.press_in(each("Swap", "Hint", "Sound", "How to play", "New trip"), "enter")
  wait(1s)
  expect saved_game(tab).moves.is_empty()
}

test "a letter can be typed as the capital that its tile shows" {
  tab = open_game("ABC JKLMNOPQR XY")
  press_all(tab, "shift+c shift+a")
  expect tab.texts(css(".held")) == ["A", "C"]
}

test "each letter of the game picks its tile in either case, but not as a browser's shortcut" {
  set_time_limit(120s)
  letters = each(alphabet[..8], alphabet[8..])
  tab = open_game("{letters} JKLMNOPQR XY")
  for letter in letters.chars {
    key = "{letter}".lower_ascii()
    for (chord, picked) in [(key, 1), ("shift+{key}", 1), ("ctrl+{key}", 0), ("alt+{key}", 0)] {
      tab.press(chord)
      expect tab.texts(css(".held")) == List.filled(picked, "{letter}")
      tab.press("backspace")
    }
  }
}
