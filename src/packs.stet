// How many whole packs the pieces of one turn make up, and which are left over.
import ./layout { Layout, PerPack, Piece }

// `spare` has a count for each shape.
pub data Packs { whole: Size, spare: List<Size> }

pub spec fn count_of(pieces: [Piece], shape: Int) -> Int {
  pieces.count(piece => piece.shape == shape)
}

// The pieces are enough for this many packs.
pub spec fn make_up(pieces: [Piece], pack: [PerPack], count: Int) -> Bool {
  every shape, per_pack in pack { count * per_pack <= count_of(pieces, shape) }
}

// Returns none if the layout has no pack.
pub fn of(layout: Layout) -> Packs? {
  claim (result is none) == every per_pack in layout.pack { per_pack == 0 }
  claim if result is some(packs) {
    make_up(layout.pieces, layout.pack, packs.whole)
      and not make_up(layout.pieces, layout.pack, packs.whole + 1)
  }

  // Every piece is either in a pack or spare, and counts once.
  claim if result is some(packs) {
    packs.spare.size == layout.shapes.size and every shape, spare in packs.spare {
      packs.whole * layout.pack[shape] + spare == count_of(layout.pieces, shape)
    }
  }

  claim if result is some(packs) {
    packs.whole * layout.pack.sum() + packs.spare.sum() == layout.pieces.size
  }

  var counts = List.filled(layout.shapes.size, Size(0))
  for piece in layout.pieces { counts[piece.shape] += 1 }

  var fewest: Size? = none
  for shape, per_pack in layout.pack {
    if per_pack == 0 { continue }
    enough_for = counts[shape] / per_pack
    fewest = min(fewest else enough_for, enough_for)
  }

  whole = try fewest
  Packs {
    whole,
    spare: List.filled_by(counts.size, shape => counts[shape] - whole * layout.pack[shape]),
  }
}
