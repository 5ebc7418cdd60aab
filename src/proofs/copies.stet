// The terms in which the swaps of one name are described.

part of copies

pub spec fn hold_the_same(first: Variant, second: Variant, area: [u8]) -> Bool {
  first.target is :file(one)
    and second.target is :file(other)
    and one.bytes_in(area) == other.bytes_in(area)
}

pub spec fn is_copy_of(regional: Variant, original: Variant, area: [u8]) -> Bool {
  regional.label.region != 0
    and original.label == Label { ..regional.label, region: 0 }
    and hold_the_same(original, regional, area)
}

// Whether the reader's best of the kept variants is a file with the contents of the wanted one.
pub spec fn gets_equal_file(kept: [Variant], reader: Context, wanted: Variant, area: [u8]) -> Bool {
  any one in kept {
    is_best_of(kept, reader, one) and hold_the_same(one, wanted, area)
  }
}

pub spec fn are_rising_positions(positions: [Int], count: Int) -> Bool {
  (every position in positions { 0 <= position < count }) and every j in 0..positions.size {
    every i in 0..j { positions[i] < positions[j] }
  }
}

pub spec fn variants_at(variants: [Variant], positions: [Int]) -> [Variant] {
  opaque

  claim if every position in positions { 0 <= position < variants.size } {
    result.size == positions.size and every i, one in result { one == variants[positions[i]] }
  }

  last = positions.last() else return []
  earlier = variants_at(variants, positions[..positions.size - 1])
  if variants.get(last) is some(one) { earlier + [one] } else { earlier }
}

spec fn Kept.is_part_of(self, variants: [Variant]) -> Bool {
  @labels.size == @positions.size and every i, position in @positions {
    0 <= position < variants.size and @labels[i] == variants[position].label
  }
}

spec fn Comparisons.are_true(self, variants: [Variant], area: [u8]) -> Bool {
  if @classes.is_empty() { return @unequal.is_empty() }
  @classes.size == variants.size and every i, first in variants {
    every j, second in variants {
      if hold_the_same(first, second, area) {
        not @unequal.has((i, j))
      } else {
        i == j or @classes[i] != @classes[j]
      }
    }
  }
}

spec fn is_swap(swap: Swap, variants: [Variant], area: [u8]) -> Bool {
  0 <= swap.position < variants.size
    and 0 <= swap.original < variants.size
    and is_copy_of(variants[swap.position], variants[swap.original], area)
}

// Whether each of these swaps a copy that has readers for its original.
spec fn Search.allows(self, swaps: [Swap]) -> Bool {
  every swap in swaps {
    is_swap(swap, @variants, @disk.file_area()) and @groups.has(swap.position)
  }
}

// No variant is both a copy and an original.
spec fn are_apart(swaps: [Swap], count: Int) -> Bool {
  every swap in swaps {
    0 <= swap.position < count
      and 0 <= swap.original < count
      and every other in swaps { other.original != swap.position }
  }
}

spec fn stays(position: Int, swaps: [Swap], groups: Groups) -> Bool {
  (any swap in swaps { swap.original == position })
    or (groups.has(position) and every swap in swaps { swap.position != position })
}

spec fn kept_after(swaps: [Swap], count: Int, groups: Groups) -> [Int] {
  decreases count
  claim are_rising_positions(result, count)
  claim every position in 0..count { result.has(position) == stays(position, swaps, groups) }

  if count <= 0 { return [] }
  earlier = kept_after(swaps, count - 1, groups)
  if stays(count - 1, swaps, groups) { earlier + [count - 1] } else { earlier }
}

// Whether the copy's readers get its contents from the variants at these positions.
spec fn Search.is_safe(self, swap: Swap, kept: [Int]) -> Bool {
  @groups.get(swap.position) is some(readers)
    and @variants.get(swap.position) is some(wanted)
    and every reader in readers {
      gets_equal_file(variants_at(@variants, kept), reader, wanted, @disk.file_area())
    }
}

// Whether that holds for each of the swaps, once all of them are made.
spec fn Search.are_safe(self, swaps: [Swap]) -> Bool {
  kept = kept_after(swaps, @variants.size, @groups)
  every swap in swaps { @is_safe(swap, kept) }
}
