// The tests write a seat as "LAP ROW LAP", with each lap's oldest tile first.
pub fn parts_of(picture: Str) -> (Text, Text, Text) {
  [left, row, right] = picture.split(' ').list() else panic("a seat has three parts")
  (Text(left), Text(row), Text(right))
}

pub fn seat_of(picture: Str) -> Seat {
  (left, row, right) = parts_of(picture)
  Seat.of(left, row, right) else panic("a row has nine tiles")
}

pub fn picture(seat: Seat) -> Text { "{spell(seat.left)} {spell(seat.row)} {spell(seat.right)}" }

test "a push from the left drops tiles into the right lap" {
  seat = seat_of("ABC JKLMNOPQR XY")
  expect picture(seat.pushed(:left, :one(1))) == "AC BJKLMNOPQ XYR"
  expect picture(seat.pushed(:left, :two(2, 0))) == "B CAJKLMNOP XYQR"
}

test "a push from the right drops tiles into the left lap" {
  seat = seat_of("ABC JKLMNOPQR XY")
  expect picture(seat.pushed(:right, :one(0))) == "ABCJ KLMNOPQRX Y"
  expect picture(seat.pushed(:right, :two(1, 0))) == "ABCJK LMNOPQRYX "
}

test "a push needs tiles that are in the lap, and can't use one twice" {
  expect Move.one(2).fits(3) and Move.two(2, 0).fits(3)
  expect not Move.one(3).fits(3) and not Move.one(-1).fits(3)
  expect not Move.two(1, 1).fits(3) and not Move.two(0, 3).fits(3)
}

test "a bend fills its gap with the oldest tile on that side" {
  seat = seat_of("ABC JKLMNOPQR XY")
  expect picture(seat.slid(:right)) == "BC AJKLMNOPQ XYR"
  expect picture(seat.slid(:left)) == "ABCJ KLMNOPQRX Y"
}

test "a bend takes nobody's last tile, so the other lap fills the gap" {
  expect picture(seat_of("A JKLMNOPQR XY").slid(:right)) == "A XJKLMNOPQ YR"
  expect picture(seat_of("ABC JKLMNOPQR ").slid(:left)) == "BCJ KLMNOPQRA "
}

test "a row has exactly nine tiles" {
  expect Seat.of("A", "JKLMNOPQ", "B") is none
  expect Seat.of("A", "JKLMNOPQRS", "B") is none
}

test "a tile has a capital letter" {
  expect Seat.of("a", "JKLMNOPQR", "B") is none
  expect Seat.of("A", "JKLMNOPÉ", "B") is none
}

test "a reach knocks one tile into the other lap, and nothing slides" {
  seat = seat_of("ABC JKLMNOPQR XY")
  expect picture(seat.after(:left, :reach(1, 0))) == "AC BKLMNOPQR XYJ"
  expect picture(seat.after(:left, :reach(2, 8))) == "AB JKLMNOPQC XYR"
  expect picture(seat.after(:right, :reach(0, 3))) == "ABCM JKLXNOPQR Y"
}

test "a reach needs a tile that's in the lap, and a place that's in the row" {
  expect Move.reach(0, 0).fits(3) and Move.reach(2, 8).fits(3)
  expect not Move.reach(3, 0).fits(3) and not Move.reach(-1, 0).fits(3)
  expect not Move.reach(0, 9).fits(3) and not Move.reach(0, -1).fits(3)
}
