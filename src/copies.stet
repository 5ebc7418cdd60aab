// Decides which of a name's regional copies a trim leaves out. A copy is a file that has a region,
// and the same contents as the file with its label less the region, which is its original.
//
// An original ranks below its copy, and another variant may rank between them: the next region in a
// reader's run, or a variant for another screen. So a copy stays if its readers would otherwise
// get different contents.

import ./context { Context, choose }
import ./disk { Disk }
import ./label { Label }
import ./variant { Variant }

// The readers of each of a name's variants that has any, by its position.
pub type Groups = Map<Int, List<read Context>>

// The positions of a copy that has readers, and of the original that could be kept instead.
data Swap { position: Int, original: Int }

// Returns the positions of the variants to keep, in order.
pub fn positions_without_copies(variants: [Variant], groups: Groups, disk: Disk) -> List<Int> {
  wanted = groups.keys().sorted().filter_map(position => swap_for(variants, position, disk))
  var swaps = copy wanted

  // A copy that stays may in turn come between another copy and its original, so this repeats.
  loop {
    kept = positions_after(swaps, variants.size, groups)
    count = swaps.size
    swaps.retain(swap => is_harmless(swap, kept, variants, groups, disk))
    if swaps.size == count { break }
  }

  // A swap may have been held back by the original of another that was held back too.
  var held = wanted.filter(swap => not swaps.has(swap))
  while held.find_where(swap => are_harmless([swap] + swaps, variants, groups, disk)) is some(i) {
    swaps.push(held.remove(i))
  }

  positions_after(swaps, variants.size, groups)
}

// Returns none unless the variant at this position is a copy.
fn swap_for(variants: [Variant], position: Int, disk: Disk) -> Swap? {
  regional = variants[position]
  if regional.label.region == 0 { return none }
  label = Label { ..regional.label, region: 0 }
  original = variants.partition_point(one => one.label < label)
  found = try variants.get(original)
  if found.label != label or not are_equal_files(found, regional, disk) { return none }
  Swap { position, original }
}

fn are_equal_files(first: Variant, second: Variant, disk: Disk) -> Bool {
  :file(first_extent) = first.target else return false
  :file(second_extent) = second.target else return false
  disk.contents(first_extent) == disk.contents(second_extent)
}

// Returns the positions that are kept after these swaps, of a name with `count` variants.
fn positions_after(swaps: [Swap], count: Size, groups: Groups) -> List<Int> {
  var is_kept = List.filled_by(count, position => groups.has(position))
  for swap in swaps {
    is_kept[swap.position] = false
    is_kept[swap.original] = true
  }

  var positions = List<Int>()
  for position in 0..count {
    if is_kept[position] { positions.push(position) }
  }

  positions
}

fn are_harmless(swaps: [Swap], variants: [Variant], groups: Groups, disk: Disk) -> Bool {
  kept = positions_after(swaps, variants.size, groups)
  swaps.all(swap => is_harmless(swap, kept, variants, groups, disk))
}

// Whether each of a copy's readers gets the same contents from the variants that are kept.
fn is_harmless(swap: Swap, kept: [Int], variants: [Variant], groups: Groups, disk: Disk) -> Bool {
  groups[swap.position].all(reader => {
    choice = choose(reader, kept.size, i => variants[kept[i]].label) else return false
    kept[choice] == swap.original
      or are_equal_files(variants[kept[choice]], variants[swap.position], disk)
  })
}
