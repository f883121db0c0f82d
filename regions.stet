// Sets of warning regions, held as 128-bit masks.
//
// Each operation claims what it does in terms of `has`, so that other proofs needn't know about
// bits.
import u128 { U128 }

pub const max_regions = 128

// A region is known by its number, which is also its bit in a mask.
pub type Region = Int where 0 <= it < max_regions

// `Regions {}` is the empty set, and `Regions { mask }` wraps a mask that you already have.
pub data Regions { mask: U128 = u128.zero }

Regions is Shown {
  fn text(self) -> Text { "{@list()}" }
}

pub fn Regions.of(regions: [Region]) -> Regions {
  claim every region: Region { result.has(region) == regions.has(region) }

  var set = Regions {}
  for added in regions { set = set.union(Regions.only(added)) }

  set
}

internal fn Regions.all() -> Regions {
  claim every region: Region { result.has(region) }

  Regions { mask: u128.max_value }
}

pub fn Regions.only(region: Region) -> Regions {
  claim every other: Region { result.has(other) == (other == region) }

  bit = u64(1) << (region % 64)
  Regions { mask: if region < 64 { U128 { low: bit } } else { U128 { high: bit } } }
}

pub fn Regions.has(self, region: Region) -> Bool {
  word = if region < 64 { @mask.low } else { @mask.high }
  ((word >> (region % 64)) & 1) == 1
}

// Returns the region with the lowest number, or none if the set is empty.
pub fn Regions.first(self) -> Region? {
  claim if result is some(region) { @has(region) } else { @mask == u128.zero }

  Region.of(@mask.trailing_zeros())
}

pub fn Regions.is_empty(self) -> Bool {
  claim result == every region: Region { not @has(region) }

  prove if @first() is some(region) { @has(region) }
  @mask == u128.zero
}

pub fn Regions.count(self) -> Int {
  claim result == range_list(0, max_regions).count(region => @has(region))

  proof counts_bits(@mask.low)
  proof counts_bits(@mask.high)  // The high word is counted just as the low one is.
  prove every end in 0..=64 {
    range_list(0, end).count(region => @has(region))
      == range_list(0, end).count(bit => has_bit(@mask.low, bit))
  }

  prove every end in 0..=64 {
    range_list(64, 64 + end).count(region => @has(region))
      == range_list(0, end).count(bit => has_bit(@mask.high, bit))
  }

  // The two words' counts add up to the whole mask's.
  proof range_list_join(0, 64, max_regions)

  @mask.count_ones()
}

internal proof fn are_equal(set: Regions, other: Regions) {
  require every region: Region { set.has(region) == other.has(region) }
  claim set == other

  prove set.has_all(other) and other.has_all(set)
}

internal proof fn has_fewer(part: Regions, set: Regions) {
  require set.has_all(part) and not part.has_all(set)
  claim part.count() < set.count()

  if set.difference(part).first() is some(extra) {
    counts_fewer(region => part.has(region), region => set.has(region), extra)
  }
}

// One test passes for fewer regions than another, if it passes for none besides and leaves one out.
internal proof fn counts_fewer(
  narrow: fn(Region) -> Bool,
  wide: fn(Region) -> Bool,
  extra: Region,
) {
  require every region: Region {
    if narrow(region) { wide(region) }
  }

  require wide(extra) and not narrow(extra)

  spec all = range_list(0, max_regions)
  claim all.count(region => narrow(region)) < all.count(region => wide(region))

  count_differs_at(
    all,
    extra,
    region => narrow(region),
    region => narrow(region) or region == extra,
  )

  // Even with the extra region, the narrow test passes for no more than the wide one.
  prove all.count(region => narrow(region) or region == extra) <= all.count(region => wide(region))
}

proof fn counts_bits(word: u64) {
  claim word.count_ones() == range_list(0, 64).count(bit => has_bit(word, bit))
}

pub fn Regions.union(self, other: Regions) -> Regions {
  claim every region: Region { result.has(region) == (@has(region) or other.has(region)) }

  Regions { mask: @mask.bit_or(other.mask) }
}

pub fn Regions.intersection(self, other: Regions) -> Regions {
  claim every region: Region { result.has(region) == (@has(region) and other.has(region)) }

  Regions { mask: @mask.bit_and(other.mask) }
}

pub fn Regions.difference(self, other: Regions) -> Regions {
  claim every region: Region {
    result.has(region) == (@has(region) and not other.has(region))
  }

  Regions { mask: @mask.bit_and(other.mask.bit_not()) }
}

pub fn Regions.has_all(self, other: Regions) -> Bool {
  claim result == every region: Region { @has(region) or not other.has(region) }

  other.difference(self).is_empty()
}

pub fn Regions.has_any(self, other: Regions) -> Bool {
  claim result == any region: Region { @has(region) and other.has(region) }

  not @intersection(other).is_empty()
}

// Returns the regions in rising order.
pub fn Regions.list(self) -> List<Region> {
  claim every region: Region { result.has(region) == @has(region) }

  var regions = List<Region>()
  for region in 0..max_regions {
    if @has(region) { regions.push(region) }
  }

  regions
}

// Visits the regions in rising order. Unlike `list`, it doesn't allocate, or look at the others.
pub inline fn Regions.each(self, visit: fn(Region)) {
  var rest = self
  while rest.pop_first() is some(region) {
    decreases rest.count()

    visit(region)
  }
}

// Removes the region with the lowest number. Unlike `each`, this lets a loop's invariant say which
// regions are still to come.
internal inline fn Regions.pop_first(edit self) -> Region? {
  claim if result is some(first) {
    (old self).has(first)
      and @count() == (old self).count() - 1
      and every region: Region { @has(region) == ((old self).has(region) and region != first) }
  } else {
    self == old self and @is_empty()
  }

  if @mask.low != 0 {
    first = @mask.low.trailing_zeros()
    @mask.low &= @mask.low - 1
    first
  } else if @mask.high != 0 {
    first = 64 + @mask.high.trailing_zeros()
    @mask.high &= @mask.high - 1
    first
  } else {
    none
  }
}
