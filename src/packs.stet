// How many whole packs the pieces of one turn make up, and which are left over.
import ./layout { Layout, PerPack, Piece }

// `spare` has a count for each shape.
pub data Packs { whole: Size, spare: List<Size> }

pub spec fn count_of(pieces: [Piece], shape: Int) -> Int {
  pieces.count(piece => piece.shape == shape)
}

// The pieces are enough for this many packs.
pub spec fn make_up(pieces: [Piece], pack: [PerPack], count: Int) -> Bool {
  every shape, per_pack in pack { count * per_pack <= count_of(pieces, shape) }
}

// Returns none if the layout has no pack.
pub fn of(layout: Layout) -> Packs? {
  claim (result is none) == every per_pack in layout.pack { per_pack == 0 }
  claim if result is some(packs) {
    make_up(layout.pieces, layout.pack, packs.whole)
      and not make_up(layout.pieces, layout.pack, packs.whole + 1)
  }

  // Every piece is either in a pack or spare, and counts once.
  claim if result is some(packs) {
    packs.spare.size == layout.shapes.size and every shape, spare in packs.spare {
      packs.whole * layout.pack[shape] + spare == count_of(layout.pieces, shape)
    }
  }

  claim if result is some(packs) {
    packs.whole * layout.pack.sum() + packs.spare.sum() == layout.pieces.size
  }

  var counts = List.filled(layout.shapes.size, Size(0))
  for index, piece in layout.pieces {
    invariant counts.size == layout.shapes.size and counts.sum() == index
    invariant every shape, count in counts { count == count_of(layout.pieces[..index], shape) }

    counts[piece.shape] += 1
  }

  var fewest: Size? = none
  for shape, per_pack in layout.pack {
    invariant (fewest is none) == every done in 0..shape { layout.pack[done] == 0 }
    invariant if fewest is some(count) {
      (every done in 0..shape { count * layout.pack[done] <= counts[done] })
        and any done in 0..shape { (count + 1) * layout.pack[done] > counts[done] }
    }

    if per_pack == 0 { continue }
    enough_for = counts[shape] / per_pack
    fewest = min(fewest else enough_for, enough_for)
  }

  whole = try fewest
  var spare = List<Size>()
  for shape, count in counts {
    invariant spare.size == shape
    invariant every done, left in spare { whole * layout.pack[done] + left == counts[done] }
    invariant whole * layout.pack[..shape].sum() + spare.sum() == counts[..shape].sum()

    spare.push(count - whole * layout.pack[shape])
  }

  Packs { whole, spare }
}

// Without its spares, a layout has as many packs as before, and nothing else.
pub proof fn trimming_leaves_the_packs(before: Layout, after: Layout, had: Packs) {
  require of(before) == had, layout.has_lost(before, after, had.spare)
  claim if of(after) is some(left) {
    left.whole == had.whole and every spare in left.spare { spare == 0 }
  }

  claim after.pieces.size == before.pieces.size - had.spare.sum()
  claim after.pieces.is_empty() == (had.whole == 0)

  prove every shape, per_pack in after.pack {
    count_of(after.pieces, shape) == had.whole * per_pack
  }
}
