import ./dictionary { alphabet }
import ./seat { Side }

test "a deal has seven tiles in each lap, and no two tiles share an id" {
  seed = each(0..4)
  dealt = new_trip(:pool, seed).seat
  expect dealt.left.size == 7 and dealt.right.size == 7
  expect Set.of(dealt.tiles().map(tile => tile.id)).size == 23
}

test "the bags hold the letters that the word list was made for" {
  expect Set.of("{vowel_bag}{consonant_bag}".bytes) == Set.of(alphabet.bytes)
}

test "no word is dealt onto the middle, but the first push can make one" {
  seed = each(0..4)
  trip = new_trip(:pool, seed)
  expect longest_new_word(trip.seat.row, []) is none
  expect computer.best_turn(trip)?.word is not none
}

fn bends(road: [Stretch], pusher: Side, toward: Side) -> Int {
  List
    .filled_by(road.size, turn => turn)
    .count(turn => side_at(turn) == pusher and road[turn] == :bend(toward))
}

test "the road treats both siblings alike" (destination: Destination, seed: Int) {
  var rng = random.new(seed)
  road = lay_road(destination, edit rng)
  expect road.size % 2 == 0
  expect road.count(stretch => stretch != :straight) == road.size / 3
  expect bends(road, :left, :right) == bends(road, :right, :left)
  expect bends(road, :left, :left) == bends(road, :right, :right)
}
