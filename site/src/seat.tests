// Reads a seat that's written as "LAP ROW LAP".
pub fn seat_of(picture: Str) -> Seat {
  [left, row, right] = picture.split(' ').list() else panic("a seat has three parts")
  Seat.of(left, row, right) else panic("a row has nine tiles")
}

pub fn picture(seat: Seat) -> Text { "{spell(seat.left)} {spell(seat.row)} {spell(seat.right)}" }

test "a push from the left drops tiles into the right lap" {
  seat = seat_of("ABC 123456789 XY")
  expect picture(seat.pushed(:left, :one(1))) == "AC B12345678 XY9"
  expect picture(seat.pushed(:left, :two(2, 0))) == "B CA1234567 XY89"
}

test "a push from the right drops tiles into the left lap" {
  seat = seat_of("ABC 123456789 XY")
  expect picture(seat.pushed(:right, :one(0))) == "ABC1 23456789X Y"
  expect picture(seat.pushed(:right, :two(1, 0))) == "ABC12 3456789YX "
}

test "a push needs tiles that are in the lap, and can't use one twice" {
  expect Push.one(2).fits(3) and Push.two(2, 0).fits(3)
  expect not Push.one(3).fits(3) and not Push.one(-1).fits(3)
  expect not Push.two(1, 1).fits(3) and not Push.two(0, 3).fits(3)
}

test "a bend fills its gap with the oldest tile on that side" {
  seat = seat_of("ABC 123456789 XY")
  expect picture(seat.slid(:right)) == "BC A12345678 XY9"
  expect picture(seat.slid(:left)) == "ABC1 23456789X Y"
}

test "a bend takes nobody's last tile, so the other lap fills the gap" {
  expect picture(seat_of("A 123456789 XY").slid(:right)) == "A X12345678 Y9"
  expect picture(seat_of("ABC 123456789 ").slid(:left)) == "BC1 23456789A "
}

test "a row has exactly nine tiles" {
  expect Seat.of("A", "12345678", "B") is none
  expect Seat.of("A", "1234567890", "B") is none
}
