import test_tabs { BrowserTab, css, open_tab, wait }
import ./driver { drawn, open_game, pick, play, push, scores }

with test_tabs

fn at_row_place(tab: BrowserTab, place: Int) -> List<Text> {
  tab.texts(css(".tile[data-area=row][data-place='{place}']"))
}

test "a turn plays out as a shove, a drop and a bend" {
  tab = open_game("ABDO GJKLMNPQR XY", road: [:bend(:right), :straight])
  pick(tab, "DO")
  tab.click("Push")
  expect at_row_place(tab, 0) == ["D"] and at_row_place(tab, 10) == ["R"]
  wait(500ms)
  expect drawn(tab) == "AB DOGJKLMNP XYQR"
  wait(500ms)
  expect drawn(tab) == "B ADOGJKLMN XYQRP"
  expect tab.count(css(".lap button:enabled")) == 0
  wait(1s)
  expect tab.count(css(".lap.right button:enabled")) == 5
}

test "a shove from the right carries tiles off the left end" {
  tab = open_game("ABC JKLMNOPQR XY")
  play(tab, "A")
  pick(tab, "YX")
  tab.click("Push")
  expect [-2, -1, 7, 8].map(place => at_row_place(tab, place).join("")) == ["A", "J", "Y", "X"]
}

test "the word that scored lights up once the tiles settle" {
  tab = open_game("ABC JKLDOGMNP XY")
  pick(tab, "A")
  tab.click("Push")
  expect scores(tab) == ["0", "0"] and tab.count(css(".scored")) == 0
  wait(1s)
  expect scores(tab) == ["3", "0"] and tab.texts(css(".scored")) == ["D", "O", "G"]
}

test "every tile is drawn at every moment" {
  tab = open_game("ABC JKLMNOPQR XY", road: [:bend(:left), :bend(:right)])
  always(
    () => tab.texts(css(".tile")).join("") == "ABCJKLMNOPQRXY",
    () => {
      play(tab, "CA")
      play(tab, "YQ")
    },
  )
}

test "the tile that's marked as loose is the one that the bend takes" {
  tab = open_game("ABCD JKLMNOPQR XY", road: [:bend(:right)])
  expect tab.texts(css(".loose")) == ["A"]
  pick(tab, "A")
  expect tab.texts(css(".loose")) == ["B"]
}

test "a last tile isn't marked as loose, since the bend takes one from the other lap" {
  tab = open_game("AB JKLMNOPQR XY", road: [:bend(:right)])
  pick(tab, "A")
  expect tab.texts(css(".loose")) == ["X"]
  push(tab)
  expect drawn(tab) == "B XAJKLMNOP YRQ"
}

test "a tile that's lined up goes back when it's clicked" {
  tab = open_game("ABC JKLMNOPQR XY")
  pick(tab, "CA")
  tab.click(css(".held", text: "C"))
  expect tab.texts(css(".held")) == ["A"]
}

test "pressing Push twice plays one turn, and a reload partway through keeps it" {
  tab = open_game("ABC JKLMNOPQR XY")
  pick(tab, "A")
  tab.double_click("Push")
  tab.reload()
  expect drawn(tab) == "BC AJKLMNOPQ XYR"
}

test "a tab that's still playing out a turn catches up with the next one" {
  tab = open_game("ABC JKLMNOPQR XY")
  other = open_tab("/")
  pick(tab, "A")
  tab.click("Push")
  play(other, "X")
  expect drawn(tab) == "BCA JKLMNOPQX YR"
}

test "before any pick, the loose tile allows for the push that has to come first" {
  // Tess will have one tile at most, which a bend doesn't take.
  expect open_game("AB JKLMNOPQR XY", road: [:bend(:right)]).texts(css(".loose")) == ["X"]

  // Ned will have two at least, so the bend takes his oldest.
  expect open_game("ABC JKLMNOPQR X", road: [:bend(:left)]).texts(css(".loose")) == ["X"]
  expect open_game("ABC JKLMNOPQR X").count(css(".loose")) == 0
}

test "only the word is lit, and only until the next pick" {
  tab = open_game("ABC JKLDOGMNP STUVWXY")
  play(tab, "A")
  expect tab.texts(css(".scored")) == ["D", "O", "G"]
  pick(tab, "X")
  expect tab.count(css(".scored")) == 0
}
