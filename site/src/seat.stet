// The back seat: a row of nine tiles with a lap at each end, and the three ways that tiles move.

pub const row_size = 9
pub const middle = 4

pub table Side | other: Side {
  left         | :right
  right        | :left
}

claim every side: Side { side.other != side }

pub type Letter = u8 where 'A' <= it <= 'Z'

// The id tells apart two tiles with the same letter, so that each can be followed as it moves.
pub data Tile { key id: Int, letter: Letter }

// A push of one or two tiles, in the order that they'll read in the row, or a reach that puts one
// on a place in the row. Tiles are given by their places in the lap.
pub type Move = one(Int) | two(Int, Int) | reach(place: Int, target: Int)

// Each lap begins with the tile that has been there longest.
pub type Seat {
  pub readonly left: List<Tile>,
  pub readonly row: List<Tile>,
  pub readonly right: List<Tile>,
}
  claim @row.size == 9

pub fn Seat.new(take left: List<Tile>, take row: List<Tile>, take right: List<Tile>) -> Seat {
  require row.size == row_size

  Seat { left, row, right }
}

pub fn Seat.lap(self, side: Side) -> [Tile] {
  claim result == if side == :left { @left } else { @right }

  match side {
    :left => @left
    :right => @right
  }
}

pub fn Seat.tiles(self) -> List<Tile> { @left + @row + @right }

pub fn Move.is_reach(self) -> Bool { self is :reach(_, _) }

pub fn Move.places(self) -> List<Int> {
  claim if self is :one(place) | :reach(place, _) { result == [place] }
  claim if self is :two(first, second) { result == [first, second] }

  match self {
    :one(place) | :reach(place, _) => [place]
    :two(first, second) => [first, second]
  }
}

pub fn Move.fits(self, lap_size: Int) -> Bool {
  // Any tile of the lap may be pushed, and so may any two different ones, in either order. A reach
  // may put any tile on any of the nine places.
  spec places = @places()
  claim result
    == (places.all(place => 0 <= place < lap_size)
      and places.count(place => place == places[0]) == 1
      and if self is :reach(_, target) { 0 <= target < 9 } else { true })

  match self {
    :one(place) => 0 <= place < lap_size
    :two(first, second) => 0 <= first < lap_size and 0 <= second < lap_size and first != second
    :reach(place, target) => 0 <= place < lap_size and 0 <= target < row_size
  }
}

pub fn Seat.after(self, side: Side, move: Move) -> Seat {
  require move.fits(@lap(side).size)
  claim is_permutation(result.tiles(), @tiles())
  claim result
    == if move is :reach(place, target) {
      @reached(side, place, target)
    } else {
      @pushed(side, move)
    }

  if move is :reach(place, target) { @reached(side, place, target) } else { @pushed(side, move) }
}

// Pushes tiles in from one side. As many drop off the far end, into the other lap.
fn Seat.pushed(self, side: Side, move: Move) -> Seat {
  require move.fits(@lap(side).size) and not move.is_reach()
  spec entering = move.places().map(place => @lap(side)[place])
  spec staying = row_size - entering.size
  claim is_permutation(result.tiles(), @tiles())
  claim result.lap(side).size == @lap(side).size - entering.size

  // The tiles that stay in the lap keep their order, and close up.
  claim every place, tile in @lap(side) {
    if not move.places().has(place) {
      result.lap(side)[place - move.places().count(gone => gone < place)] == tile
    }
  }

  claim if side == :left {
    result.row == entering + @row[..staying] and result.right == @right + @row[staying..]
  }

  claim if side == :right {
    result.row == @row[entering.size..] + entering and result.left == @left + @row[..entering.size]
  }

  (held, kept) = take_out(@lap(side), move)
  match side {
    :left => {
      edge = row_size - held.size
      Seat { left: kept, row: held + @row[..edge], right: @right + @row[edge..] }
    }
    :right => Seat { left: @left + @row[..held.size], row: @row[held.size..] + held, right: kept }
  }
}

// Puts a tile on a place in the row. The one that lay there drops into the other lap.
fn Seat.reached(self, side: Side, place: Int, target: Int) -> Seat {
  require 0 <= place < @lap(side).size and 0 <= target < row_size
  claim is_permutation(result.tiles(), @tiles())
  claim result.lap(side) == @lap(side)[..place] + @lap(side)[place + 1..]
  claim result.lap(side.other) == @lap(side.other) + [@row[target]]

  // Nothing slides.
  claim every at in 0..9 {
    result.row[at] == if at == target { @lap(side)[place] } else { @row[at] }
  }

  (held, kept) = take_out(@lap(side), :one(place))
  row = @row[..target] + held + @row[target + 1..]
  match side {
    :left => Seat { left: kept, row, right: @right + [@row[target]] }
    :right => Seat { left: @left + [@row[target]], row, right: kept }
  }
}

// Splits a lap into the tiles that are played and those that are kept.
fn take_out(lap: [Tile], move: Move) -> (List<Tile>, List<Tile>) {
  require move.fits(lap.size)

  match move {
    :one(place) | :reach(place, _) => ([lap[place]], lap[..place] + lap[place + 1..])
    :two(first, second) => {
      (low, high) = (min(first, second), max(first, second))
      ([lap[first], lap[second]], lap[..low] + lap[low + 1..high] + lap[high + 1..])
    }
  }
}

// Whose lap fills the gap that a bend leaves. It's the sibling beside the gap, unless that would
// leave them nothing to push.
fn Seat.gap_filler(self, toward: Side) -> Side {
  if @lap(toward.other).size > 1 { toward.other } else { toward }
}

// A bend slides the row one place. The end tile drops into the lap on that side, and the oldest
// tile of a lap slips into the gap at the other end.
pub fn Seat.slid(self, toward: Side) -> Seat {
  spec uphill = @lap(toward.other)
  spec downhill = @lap(toward) + [if toward == :left { @row[0] } else { @row[8] }]
  spec filler = if toward == :left { result.row[8] } else { result.row[0] }
  claim is_permutation(result.tiles(), @tiles())

  // One lap gives up its first tile, and otherwise both keep their tiles, in order.
  claim if uphill.size > 1 {
    [filler] + result.lap(toward.other) == uphill and result.lap(toward) == downhill
  } else {
    [filler] + result.lap(toward) == downhill and result.lap(toward.other) == uphill
  }

  claim if toward == :right {
    result.row[1..] == @row[..row_size - 1]
  } else {
    result.row[..row_size - 1] == @row[1..]
  }

  claim if @left.size + @right.size >= 2 {
    result.lap(toward).last() == if toward == :left { @row.first() } else { @row.last() }
  }

  claim every side: Side {
    if @lap(side).size > 0 { result.lap(side).size > 0 }
  }

  var left = copy @left, right = copy @right, row = copy @row
  match toward {
    :left => left.push(row.remove(0))
    :right => right.push(row.remove(row_size - 1))
  }

  loose = match @gap_filler(toward) {
    :left => left.remove(0)
    :right => right.remove(0)
  }

  match toward {
    :left => row.push(loose)
    :right => row.insert(0, loose)
  }

  Seat { left, row, right }
}

pub fn spell(tiles: [Tile]) -> Text {
  claim result.bytes == tiles.map(tile => tile.letter)

  var text = ""
  for tile in tiles { text.push(tile.letter) }

  text
}

// Makes a tile of each letter, numbered from the left lap through the row to the right lap.
pub fn Seat.of(left: Str, row: Str, right: Str) -> Seat? {
  spec letters = left.bytes + row.bytes + right.bytes
  claim (result is not none) == (row.size == 9 and letters.all(byte => 'A' <= byte <= 'Z'))
  claim if result is some(seat) {
    spell(seat.left) == left and spell(seat.row) == row and spell(seat.right) == right
  }

  claim if result is some(seat) {
    every place, tile in seat.tiles() { tile.id == place }
  }

  var tiles = List<Tile>()
  for id, byte in "{left}{row}{right}".bytes {
    tiles.push(Tile { id, letter: try Letter.of(byte) })
  }

  if row.size != row_size { return none }
  end = left.size + row_size
  Seat(tiles[..left.size], tiles[left.size..end], tiles[end..])
}
