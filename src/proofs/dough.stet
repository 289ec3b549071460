// Why the regions of the scrap give its loose scraps and its ribbons.
part of dough

proof fn loose_regions_are_listed(scrap: Mask, parts: regions.Regions) {
  require regions.are_regions_of(scrap, parts)
  claim lists_loose_scraps(parts.all.filter(part => not part.is_endless), scrap)

  prove every square, is_scrap in scrap.squares {
    parts.all
        .filter(part => not part.is_endless)
        .count(region => regions.is_joined(scrap, region.first, square))
      == if is_scrap and not regions.continues(scrap, square) { 1 } else { 0 }
  } by {
    listed_once(scrap, parts.all, square, parts.labels[square])
  }
}

proof fn listed_once(scrap: Mask, all: [Region], square: Int, label: Int) {
  require every index, region in all {
    regions.is_joined(scrap, region.first, square) == (index == label)
  }

  claim all
      .filter(part => not part.is_endless)
      .count(region => regions.is_joined(scrap, region.first, square))
    == if 0 <= label < all.size and not all[label].is_endless { 1 } else { 0 }
}

proof fn endless_regions_are_ribbons(scrap: Mask, parts: regions.Regions) {
  require regions.are_regions_of(scrap, parts), regions.are_in_order(parts)

  spec ribbons = parts.all.filter(part => part.is_endless)
  claim lists_ribbons(ribbons, scrap)
  claim (ribbons.size > 0) == has_web(scrap)
  claim (ribbons.size > 1) == is_in_ribbons(scrap)

  prove ribbons.size == parts.all.count(part => part.is_endless)
  prove every part in parts.all {
    if part.is_endless { is_ribbon_of(scrap, part) }
  } by {
    regions.continuing_reaches_row_0(scrap, part.first)
  }
}
