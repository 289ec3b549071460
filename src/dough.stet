// What becomes of each square of dough in one turn of the roller.
part proofs/dough

import ./cutter { Cutter }
import ./mask { Mask }
import ./regions { Region }
import ./roller { Clearance, Roller }
import ./strands { Strand }

pub type Fate =
  | product
  | web      // scrap that lifts off
  | strand   // web that's likely to tear
  | hanging  // web that would stay behind if the strands tore
  | loose    // scrap that's cut off from the web, and stays behind

// In square millimetres. `web` includes its strands and what hangs from them.
pub data Areas { product: Size = 0, web: Size = 0, loose: Size = 0 }

pub data Dough {
  fates: List<Fate>,
  areas: Areas,
  loose_scraps: List<Region>,
  // The separate webs that run along the sheet, from left to right. The scrap lifts off in one
  // piece if there's one.
  ribbons: List<Region>,
  strands: List<Strand>,
  // If the strands tore, no web would continue.
  depends_on_strands: Bool,
}

// Each separate scrap that stays behind is listed once, with its area and one of its squares.
spec fn lists_loose_scraps(listed: [Region], scrap: Mask) -> Bool {
  (every region in listed {
    regions.is_region_of(scrap, region) and not region.is_endless
  })
    and every square, is_scrap in scrap.squares {
      listed.count(region => regions.is_joined(scrap, region.first, square))
        == if is_scrap and not regions.continues(scrap, square) { 1 } else { 0 }
    }
}

// The ribbon has its whole area, and is at its leftmost square in row 0.
spec fn is_ribbon_of(scrap: Mask, ribbon: Region) -> Bool {
  regions.is_region_of(scrap, ribbon)
    and ribbon.is_endless
    and ribbon.first < scrap.width
    and every x in 0..ribbon.first { not regions.is_joined(scrap, ribbon.first, x) }
}

// Each separate ribbon is listed once, from left to right.
spec fn lists_ribbons(listed: [Region], scrap: Mask) -> Bool {
  (every ribbon in listed { is_ribbon_of(scrap, ribbon) })
    and regions.is_by_first_square(listed)
    and every square in 0..scrap.squares.size {
      if regions.continues(scrap, square) {
        any ribbon in listed { regions.is_joined(scrap, ribbon.first, square) }
      }
    }
}

// Some scrap continues along the sheet.
pub spec fn has_web(scrap: Mask) -> Bool {
  any square in 0..scrap.squares.size { regions.continues(scrap, square) }
}

// Two squares of scrap continue along the sheet, but aren't joined.
pub spec fn is_in_ribbons(scrap: Mask) -> Bool {
  any a in 0..scrap.squares.size {
    any b in 0..scrap.squares.size {
      regions.continues(scrap, a)
        and regions.continues(scrap, b)
        and not regions.is_joined(scrap, a, b)
    }
  }
}

// What would be left of the web if its strands tore.
spec fn without_strands(web: Mask, strand_width: Int) -> Mask {
  thin = strands.thin_part(web, strand_width)
  Mask {
    ..web,
    squares: range_list(0, web.squares.size)
      .map(square => web.squares[square] and not thin.squares[square]),
  }
}

// Product is exactly what the cutters cut. Every scrap that's cut off from the continuing web is
// marked as loose, and nothing else is.
pub spec fn fate_of(scrap: Mask, strand_width: Int, square: Int) -> Fate {
  web = regions.continuing_part(scrap)
  if scrap.squares.get(square) != true { return :product }
  if not regions.continues(scrap, square) { return :loose }
  if strands.is_thin(web, square, strand_width * strand_width) { return :strand }
  if regions.continues(without_strands(web, strand_width), square) { :web } else { :hanging }
}

spec fn lists_strands(listed: [Strand], scrap: Mask, strand_width: Int) -> Bool {
  web = regions.continuing_part(scrap)
  strands.lists_strands(listed, web, strands.thin_part(web, strand_width))
}

// No scrap stays behind, none is a strand, and all of it is joined.
pub spec fn lifts_off_whole(scrap: Mask, strand_width: Int) -> Bool {
  not is_in_ribbons(scrap) and every square in 0..scrap.squares.size {
    fate_of(scrap, strand_width, square) is not :loose | :strand
  }
}

// Each square has the right fate, and all that the verdict is made from agrees with those.
pub spec fn is_dough_of(found: Dough, scrap: Mask, strand_width: Int) -> Bool {
  fates = found.fates
  fates.size == scrap.squares.size
    and (every square, fate in fates { fate == fate_of(scrap, strand_width, square) })
    and are_areas_of(found.areas, fates)
    and lists_loose_scraps(found.loose_scraps, scrap)
    and found.loose_scraps.is_empty() == not fates.has(:loose)
    and lists_ribbons(found.ribbons, scrap)
    and (found.ribbons.size > 0) == has_web(scrap)
    and (found.ribbons.size > 1) == is_in_ribbons(scrap)
    and lists_strands(found.strands, scrap, strand_width)
    and found.strands.is_empty() == not fates.has(:strand)
    and found.depends_on_strands == (fates.has(:strand) and not fates.has(:web))
    and found.is_whole() == lifts_off_whole(scrap, strand_width)
}

// Product and scrap areas add up to the roller's whole surface, and each counts its own squares.
spec fn are_areas_of(areas: Areas, fates: [Fate]) -> Bool {
  areas.product == fates.count(fate => fate == :product)
    and areas.loose == fates.count(fate => fate == :loose)
    and areas.product + areas.web + areas.loose == fates.size
}

pub fn examine(roller: Roller, cutters: [Cutter]) -> Dough {
  proved require every cutter in cutters { cutter.right() <= roller.width }

  // `fate_of` has the rule for which scrap is marked, and `are_areas_of` the one for the areas.
  claim is_dough_of(result, mask.uncut(roller, cutters), roller.strand)

  scrap = mask.scrap_of(roller, cutters)
  parts = regions.find(scrap)
  web = parts.endless_squares(scrap)
  proof regions.continuing_part_continues(scrap)
  weak = find_weakness(web, roller.strand)

  fates = fates_of(scrap, web, weak)
  prove every square, fate in fates { fate == fate_of(scrap, roller.strand, square) }
  prove fates.has(:strand) == weak.thin.mask.squares.has(true)
  prove fates.has(:web) == weak.sound.squares.has(true)
  proof loose_regions_are_listed(scrap, parts)
  proof endless_regions_are_ribbons(scrap, parts)
  prove every region in parts.all { (fates[region.first] == :loose) == not region.is_endless }
  prove parts.all.filter(part => not part.is_endless).is_empty() == not fates.has(:loose)
  Dough {
    areas: measure(fates),
    fates,
    loose_scraps: parts.all.filter(part => not part.is_endless),
    ribbons: parts.all.filter(part => part.is_endless),
    strands: weak.thin.all,
    depends_on_strands: not weak.thin.all.is_empty() and not weak.sound.squares.has(true),
  }
}

fn fates_of(scrap: Mask, web: Mask, weak: Weakness) -> List<Fate> {
  var fates = List.filled(scrap.squares.size, Fate.product)
  for square, is_scrap in scrap.squares {
    if not is_scrap { continue }
    fates[square] = if not web.squares[square] {
      :loose
    } else if weak.thin.mask.squares[square] {
      :strand
    } else if weak.sound.squares[square] {
      :web
    } else {
      :hanging
    }
  }

  fates
}

pub fn Dough.is_whole(self) -> Bool {
  @ribbons.size <= 1 and @loose_scraps.is_empty() and @strands.is_empty()
}

// Raising the strand width never takes a warning away, and changes no product or loose scrap.
pub proof fn raising_keeps_warnings(
  roller: Roller,
  wider: Clearance,
  cutters: [Cutter],
  square: Size,
) {
  require roller.strand <= wider

  spec was = fate_of(mask.uncut(roller, cutters), roller.strand, square)
  spec now = fate_of(mask.uncut(Roller { ..roller, strand: wider }, cutters), wider, square)
  claim now == was
    or (was is :web and now is :hanging | :strand)
    or (was is :hanging and now is :strand)

  prove mask.uncut(Roller { ..roller, strand: wider }, cutters) == mask.uncut(roller, cutters)
  web = regions.continuing_part(mask.uncut(roller, cutters))

  // The width only limits which lines count, so a larger one keeps them all, and leaves less web.
  prove every each in 0..web.squares.size {
    if strands.is_thin(web, each, roller.strand * roller.strand) {
      strands.is_thin(web, each, wider * wider)
    }
  }

  regions.more_still_continues(
    without_strands(web, wider),
    without_strands(web, roller.strand),
    square,
  )
}

// `sound` is the web that would still continue without the strands.
type Weakness { thin: strands.Strands, sound: Mask }

fn find_weakness(web: Mask, strand_width: Clearance) -> Weakness {
  proved require regions.continuing_part(web) == web
  claim result.thin == strands.find(web, strand_width)
  claim result.sound == regions.continuing_part(without_strands(web, strand_width))
  claim every square, is_sound in result.sound.squares {
    if is_sound { web.squares[square] and not result.thin.mask.squares[square] }
  }

  thin = strands.find(web, strand_width)
  prove if thin.all.is_empty() { without_strands(web, strand_width) == web }
  if thin.all.is_empty() { return Weakness { thin, sound: web } }
  rest = Mask {
    ..web,
    squares: List.filled_by(
      web.squares.size,
      square => web.squares[square] and not thin.mask.squares[square],
    ),
  }

  prove rest == without_strands(web, strand_width)
  Weakness { thin, sound: regions.find(rest).endless_squares(rest) }
}

fn measure(fates: [Fate]) -> Areas {
  claim result.product == fates.count(fate => fate == :product)
  claim result.loose == fates.count(fate => fate == :loose)
  claim result.product + result.web + result.loose == fates.size

  var areas = Areas {}
  for fate in fates {
    match fate {
      :product => areas.product += 1
      :web | :strand | :hanging => areas.web += 1
      :loose => areas.loose += 1
    }
  }

  areas
}
