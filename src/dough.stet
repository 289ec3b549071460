// What becomes of each square of dough in one turn of the roller.
part proofs/dough

import ./cutter { Cutter }
import ./mask { Mask }
import ./regions { Region }
import ./roller { Clearance, Roller }
import ./strands { Strand }

pub type Fate =
  | product
  | web      // scrap that lifts off
  | strand   // web that's likely to tear
  | hanging  // web that would stay behind if the strands tore
  | loose    // scrap that's cut off from the web, and stays behind

// In square millimetres. `web` includes its strands and what hangs from them.
pub data Areas { product: Size = 0, web: Size = 0, loose: Size = 0 }

pub data Dough {
  fates: List<Fate>,
  areas: Areas,
  loose_scraps: List<Region>,
  // How many separate webs run along the sheet. The scrap lifts off in one piece if there's one.
  ribbon_count: Size,
  strands: List<Strand>,
  // If the strands tore, no web would continue.
  depends_on_strands: Bool,
}

// Each separate scrap that stays behind is listed once, with its area and one of its squares.
pub spec fn lists_loose_scraps(listed: [Region], scrap: Mask) -> Bool {
  (every region in listed {
    regions.is_region_of(scrap, region) and not region.is_endless
  })
    and every square, is_scrap in scrap.squares {
      listed.count(region => regions.is_joined(scrap, region.first, square))
        == if is_scrap and not regions.continues(scrap, square) { 1 } else { 0 }
    }
}

// Some scrap continues along the sheet.
pub spec fn has_web(scrap: Mask) -> Bool {
  any square in 0..scrap.squares.size { regions.continues(scrap, square) }
}

// Two squares of scrap continue along the sheet, but aren't joined.
pub spec fn is_in_ribbons(scrap: Mask) -> Bool {
  any a in 0..scrap.squares.size {
    any b in 0..scrap.squares.size {
      regions.continues(scrap, a)
        and regions.continues(scrap, b)
        and not regions.is_joined(scrap, a, b)
    }
  }
}

pub fn examine(roller: Roller, cutters: [Cutter]) -> Dough {
  proved require every cutter in cutters { cutter.right() <= roller.width }
  claim result.fates.size == roller.width * roller.circumference

  // Product is exactly what the cutters cut.
  claim every square, fate in result.fates {
    (fate == :product) == any cutter in cutters { mask.cuts(roller, cutter, square) }
  }

  // Every scrap that's cut off from the continuing web is marked, and nothing else is.
  claim every square, fate in result.fates {
    (fate == :loose)
      == (fate != :product and not regions.continues(mask.scrap_of(roller, cutters), square))
  }

  claim result.areas.product == result.fates.count(fate => fate == :product)
  claim result.areas.loose == result.fates.count(fate => fate == :loose)
  claim result.areas.product + result.areas.web + result.areas.loose
    == roller.width * roller.circumference

  // The findings that the verdict is made from agree with the fates.
  claim lists_loose_scraps(result.loose_scraps, mask.scrap_of(roller, cutters))
  claim result.loose_scraps.is_empty() == not result.fates.has(:loose)
  claim (result.ribbon_count > 0) == has_web(mask.scrap_of(roller, cutters))
  claim (result.ribbon_count > 1) == is_in_ribbons(mask.scrap_of(roller, cutters))

  scrap = mask.scrap_of(roller, cutters)
  parts = regions.find(scrap)
  web = parts.endless_squares(scrap)
  weak = find_weakness(web, roller.strand)

  var fates = List.filled(scrap.squares.size, Fate.product)
  for square, is_scrap in scrap.squares {
    if not is_scrap { continue }
    fates[square] = if not web.squares[square] {
      :loose
    } else if weak.thin.mask.squares[square] {
      :strand
    } else if weak.sound.squares[square] {
      :web
    } else {
      :hanging
    }
  }

  proof loose_regions_are_listed(scrap, parts)
  proof endless_regions_are_ribbons(scrap, parts)
  prove every region in parts.all { (fates[region.first] == :loose) == not region.is_endless }
  Dough {
    areas: measure(fates),
    fates,
    loose_scraps: parts.all.filter(part => not part.is_endless),
    ribbon_count: parts.all.count(part => part.is_endless),
    strands: weak.thin.all,
    depends_on_strands: not weak.thin.all.is_empty() and not weak.sound.squares.has(true),
  }
}

// `sound` is the web that would still continue without the strands.
type Weakness { thin: strands.Strands, sound: Mask }

fn find_weakness(web: Mask, strand_width: Clearance) -> Weakness {
  thin = strands.find(web, strand_width)
  if thin.all.is_empty() { return Weakness { thin, sound: web } }
  rest = Mask {
    ..web,
    squares: List.filled_by(
      web.squares.size,
      square => web.squares[square] and not thin.mask.squares[square],
    ),
  }

  Weakness { thin, sound: regions.find(rest).endless_squares(rest) }
}

fn measure(fates: [Fate]) -> Areas {
  claim result.product == fates.count(fate => fate == :product)
  claim result.loose == fates.count(fate => fate == :loose)
  claim result.product + result.web + result.loose == fates.size

  var areas = Areas {}
  for fate in fates {
    match fate {
      :product => areas.product += 1
      :web | :strand | :hanging => areas.web += 1
      :loose => areas.loose += 1
    }
  }

  areas
}
