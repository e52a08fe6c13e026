import test_tabs { css, wait }
import ./dictionary { alphabet }
import ./driver {
  drawn, lines, open_game, open_trip, pick, press_all, row_place, saved_game, scores, socket,
}

with test_tabs

// Between turns the focus is on a disabled button, which mustn't swallow the next key.
test "turn after turn can be typed" {
  tab = open_game("ABC JKLMNOPQR XY")
  press_all(tab, "c a enter")
  wait(1s)
  press_all(tab, "y enter")
  wait(1s)
  expect drawn(tab) == "BC AJKLMNOPY XQR"
}

test "keys swap and take back, and letters that aren't in the lap do nothing" {
  tab = open_game("ABC JKLMNOPQR XY")
  arrow = each("left", "right")
  press_all(tab, "backspace x a b backspace c {arrow} enter")
  wait(1s)
  expect drawn(tab) == "B CAJKLMNOP XYQR"
}

test "typing a letter twice picks two of it, or puts back the only one" {
  tab = open_game("ABA JKLMNOPQR XY")
  press_all(tab, "b b")
  expect tab.count(css(".held")) == 0
  press_all(tab, "a a")
  expect tab.texts(css(".held")) == ["A", "A"]
}

test "Enter pushes after a click, but picks on a tile that was reached by the keyboard" {
  tab = open_game("ABC JKLMNOPQR XY")
  tab.press_in(socket("left", "C"), "enter")
  expect tab.is_focused(socket("left", "C"))
  pick(tab, "A")
  tab.press("enter")
  wait(1s)
  expect drawn(tab) == "B CAJKLMNOP XYQR"
}

test "typing doesn't reach the game through a dialog, or on the computer's turn" {
  tab = open_game("ABC JKLMNOPQR XY", opponent: :computer(:bored))
  tab.click("How to play")
  tab.press("a")
  expect tab.count(css(".held")) == 0
  tab.click("Got it")
  press_all(tab, "a enter")
  wait(1s)
  tab.press("x")
  expect tab.count(css(".held")) == 0
}

test "a key that's held down picks just once" {
  tab = open_game("ABA JKLMNOPQR XY")
  tab.key_down("a")
  tab.key_repeat("a")
  tab.key_up("a")
  expect tab.texts(css(".held")) == ["A"]
}

test "Enter still pushes after a lined-up tile has been clicked back into the lap" {
  tab = open_game("ABC JKLMNOPQR XY")
  pick(tab, "CA")
  wait(1s)
  tab.click(css(".held", text: "C"))
  tab.press("enter")
  wait(1s)
  expect drawn(tab) == "BC AJKLMNOPQ XYR"
}

test "Enter pushes what's lined up, however that was done and whatever was clicked since" {
  set_time_limit(120s)
  tab = open_game("TQS ARTJKLMNO XY")
  match each("typed", "clicked", "swapped", "shown") {
    "typed" => press_all(tab, "s t")
    "clicked" => pick(tab, "ST")
    "swapped" => {
      pick(tab, "TS")
      tab.click("Swap")
    }
    else => {
      tab.click("Hint")
      wait(1s)
      tab.click("Show it, 3 left")
    }
  }

  bystander: Str? = each(none, "h1", ".commentary", ".route p", ".chosen", ".words.left")
  if bystander is some(selector) { tab.click(css(selector)) }
  tab.press("enter")
  wait(1s)
  expect drawn(tab) == "Q STARTJKLM XYNO"
}

test "Enter on another button presses that one, and doesn't push" {
  tab = open_game("ABC JKLMNOPQR XY")
  pick(tab, "AB")
  tab.press_in(each("Swap", "Hint", "Sound", "How to play", "New trip"), "enter")
  wait(1s)
  expect saved_game(tab).moves.is_empty()
}

test "a letter can be typed as the capital that its tile shows" {
  tab = open_game("ABC JKLMNOPQR XY")
  press_all(tab, "shift+c shift+a")
  expect tab.texts(css(".held")) == ["A", "C"]
}

test "each letter of the game picks its tile in either case, but not as a browser's shortcut" {
  set_time_limit(120s)
  letters = each(alphabet[..8], alphabet[8..])
  tab = open_game("{letters} JKLMNOPQR XY")
  for letter in letters.chars {
    key = "{letter}".lower_ascii()
    for (chord, picked) in [(key, 1), ("shift+{key}", 1), ("ctrl+{key}", 0), ("alt+{key}", 0)] {
      tab.press(chord)
      expect tab.texts(css(".held")) == List.filled(picked, "{letter}")
      tab.press("backspace")
    }
  }
}

test "a reach can be typed, and Backspace drops its place before its tile" {
  tab = open_trip("HBCDGIP EROCLMNGB DGLMNPT")
  press_all(tab, "i 6")
  expect lines(tab) == ["EROCLINGB"] and tab.is_enabled("Reach over")
  tab.press("backspace")
  expect tab.texts(css(".held")) == ["I"] and tab.is_enabled("Push")
  expect saved_game(tab).moves.is_empty()
  press_all(tab, "6 enter")
  wait(1s)
  expect drawn(tab) == "HBCDGP EROCLINGB DGLMNPTM" and scores(tab) == ["5", "0"]
}

test "the places are 1 to 9 from the left, for either sibling" {
  tab = open_trip("AB JKLMNOPQR XY")
  for (letter, row) in [("A", "JKLMNOPQR"), ("X", "JKLMNOPQA")] {
    press_all(tab, "{letter.lower_ascii()} 0")
    expect tab.is_enabled("Push")
    for number in 1..=9 {
      tab.press("{number}")
      expect lines(tab) == ["{row[..number - 1]}{letter}{row[number..]}"]
    }

    tab.press("enter")
    wait(1s)
  }

  expect drawn(tab) == "BA JKLMNOPQX YR"
}

test "a browser's shortcut for changing tabs chooses no place" {
  (chord, label) = each(("5", "Reach over"), ("ctrl+5", "Push"), ("alt+5", "Push"))
  tab = open_trip("AB JKLMNOPQR XY")
  press_all(tab, "a {chord}")
  expect tab.is_enabled(label)
}

test "Enter reaches over after a click on a place, but chooses one that was got to by Tab" {
  tab = open_trip("AB JKLMNOPQR XY")
  pick(tab, "A")
  tab.press_in(row_place(2), "enter")
  expect lines(tab) == ["JALMNOPQR"] and tab.is_focused(row_place(2))
  tab.click(row_place(3))
  tab.press("enter")
  wait(1s)
  expect drawn(tab) == "B JKAMNOPQR XYL"
}
