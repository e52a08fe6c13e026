import test_tabs { css, wait }
import ./driver { open_game, pick, saved_game }

with test_tabs

test "a double click on any of a turn's buttons spends no more than a single one" {
  set_time_limit(120s)
  (stage, button) = (each("fresh", "picked", "hinted"), each(1..=3))
  var spent = List<(Int, List<Int>)>()
  for is_double in [false, true] {
    tab = open_game("TQS ARTJKLMNO XY")
    if stage == "picked" { pick(tab, "ST") }
    if stage == "hinted" { tab.click("Hint") }
    wait(1s)
    target = css(".controls button:nth-of-type({button})")
    if tab.is_disabled(target) { return }
    if is_double { tab.double_click(target) } else { tab.click(target) }
    wait(2s)
    spent.push((saved_game(tab).moves.size, saved_game(tab).revealed))
    tab.close()
  }

  expect spent[1] == spent[0]
}
