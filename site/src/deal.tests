import ./dictionary { alphabet, newest }
import ./seat { Side, picture }

test "a deal has seven tiles in each lap, and no two tiles share an id" {
  seed = each(0..4)
  dealt = new_trip(:pool, seed, []).seat
  expect dealt.left.size == 7 and dealt.right.size == 7
  expect Set.of(dealt.tiles().map(tile => tile.id)).size == 23
}

test "the bags hold the letters that the word list was made for" {
  expect Set.of("{vowel_bag}{consonant_bag}".bytes) == Set.of(alphabet.bytes)
}

test "no word is dealt onto the middle, but the first push can make one" {
  seed = each(0..4)
  trip = new_trip(:pool, seed, [])
  expect longest_new_word(Vocabulary { list: newest, words_at_deal: [] }, trip.seat.row, []) is none
  expect computer.best_push(trip).word is not none
}

test "a deal keeps the family's words off the middle too" {
  seed = each(0..4)
  middle = Text(spell(new_trip(:pool, seed, []).seat.row[3..6]))
  trip = new_trip(:pool, seed, [middle])
  expect trip.vocabulary.has(middle) and not spell(trip.seat.row[2..7]).contains(middle)
}

fn bends(road: [Stretch], mover: Side, toward: Side) -> Int {
  List
    .filled_by(road.size, turn => turn)
    .count(turn => side_at(turn) == mover and road[turn] == :bend(toward))
}

test "the road treats both siblings alike" (destination: Destination, seed: Int) {
  var rng = random.new(seed)
  road = lay_road(destination, edit rng)
  expect road.size % 2 == 0
  expect road.count(stretch => stretch != :straight) == road.size / 3
  expect bends(road, :left, :right) == bends(road, :right, :left)
  expect bends(road, :left, :left) == bends(road, :right, :right)
}

test "each sibling has one bend in every six turns, and none in the first two" (
  destination: Destination,
  seed: Int,
) {
  var rng = random.new(seed)
  road = lay_road(destination, edit rng)
  expect road[0] == :straight and road[1] == :straight
  for leg in road.chunks(6) {
    for mover in Side.all {
      expect bends(leg, mover, :left) + bends(leg, mover, :right) == 1
    }
  }
}

test "a bend can come on any later turn, and after the first six it can go either way" {
  roads = List.filled_by(200, seed => {
    var rng = random.new(seed)
    lay_road(:seaside, edit rng)
  })

  for turn in 2..30 {
    mover = side_at(turn)
    with_push = roads.count(road => road[turn] == :bend(mover.other))
    against_push = roads.count(road => road[turn] == :bend(mover))
    expect with_push > against_push and (against_push > 0) == (turn >= 6)
  }
}

test "a deal takes its letters from the bags, with two vowels for each lap" (seed: Int) {
  var rng = random.new(seed)
  dealt = deal(edit rng)
  letters = spell(dealt.tiles()).bytes
  bags = "{vowel_bag}{consonant_bag}".bytes
  for letter in letters {
    expect letters.count(each => each == letter) <= bags.count(each => each == letter)
  }

  for side in Side.all {
    expect dealt.lap(side).count(tile => "AEIO".has(tile.letter)) == 2
  }
}

test "a new trip is livelier than a deal that's taken as it comes" {
  set_time_limit(120s)
  var chosen = 0, as_it_comes = 0
  for seed in 0..6 {
    trip = new_trip(:pool, seed, [])
    var rng = random.new(seed)
    chosen += liveliness(trip)
    as_it_comes += liveliness(deal_with_opening(trip.road, [], edit rng))
  }

  expect chosen > as_it_comes
}

// These are the seats that the page dealt before a sibling could reach over.
test "a seed deals the seat that it always has" {
  (seed, dealt) = each(
    (0, "LENTCGA PODOSAHIM PELTRSI"),
    (1, "DNIPMNO RERARIHAB TCSLAET"),
    (2, "HILAPRT RENASEBET SSMOCDA"),
    (3, "ANRATBG LOTERINID CHLEDSE"),
  )
  expect picture(new_trip(:pool, seed, []).seat) == dealt
}
