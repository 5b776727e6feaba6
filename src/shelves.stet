// Pieces on numbered shelves, from which the lowest can be drawn without looking at the rest.
import random { Rng }
import ./layout { Piece }

pub type Shelves { rows: List<List<Piece>> = [] }

// The piece is on this shelf or a lower one.
pub spec fn Shelves.has_by(self, shelf: Int, piece: Piece) -> Bool {
  any at in 0..@rows.size { at <= shelf and @rows[at].has(piece) }
}

pub fn Shelves.new() -> Shelves {
  claim every shelf: Int, piece: Piece { not result.has_by(shelf, piece) }

  Shelves {}
}

pub fn Shelves.put(edit self, shelf: Size, piece: Piece) {
  claim every at: Int, other: Piece {
    @has_by(at, other) == ((old self).has_by(at, other) or (other == piece and shelf <= at))
  }

  @rows.grow_to(shelf + 1, [])
  @rows[shelf].push(piece)
}

// Takes a piece at random from the lowest shelf that has any, and returns that shelf with it.
pub fn Shelves.draw(edit self, edit rng: Rng) -> (Size, Piece)? {
  claim if result is some((shelf, piece)) { (old self).has_by(shelf, piece) }
  claim every at: Int, other: Piece {
    if (old self).has_by(at, other) {
      result is some((shelf, piece)) and shelf <= at and (other == piece or @has_by(at, other))
    } else {
      not @has_by(at, other)
    }
  }

  shelf = try @rows.find_where(row => not row.is_empty())
  edit row = @rows[shelf]
  (shelf, row.swap_remove(rng.below(row.size)))
}

// Moves each piece down a shelf, unless it's at the bottom.
pub fn Shelves.lower(edit self) {
  claim every at: Int, piece: Piece {
    @has_by(at, piece) == (at >= 0 and (old self).has_by(at + 1, piece))
  }

  if @rows.size < 2 { return }
  second = @rows.remove(1)
  @rows[0].append(second)
}
