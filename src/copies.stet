// Decides which of a name's regional copies a trim leaves out. A copy is a file that has a region,
// and the same contents as the file with its label less the region, which is its original.
//
// An original ranks below its copy, and another variant may rank between them: the next region in a
// reader's run, or a variant for another screen. So a copy stays if its readers would otherwise
// get different contents.

part proofs/copies

import ./context { Context, choose }
import ./disk { Disk }
import ./items { is_best_of }
import ./label { Label }
import ./variant { Variant }

// The readers of each of a name's variants that has any, by its position.
pub type Groups = Map<Int, List<read Context>>

// The positions of a copy that has readers, and of the original that could be kept instead.
data Swap { position: Int, original: Int }

// The variants that are left after some swaps.
data Kept { positions: List<Int>, labels: List<Label> }

// What comparing a name's files has shown so far, by their positions. Files can be large, so they
// mustn't be compared again for each reader or pass. Those of one class are known to be equal.
data Findings { classes: List<Int> = [], unequal: Set<(Int, Int)> = Set() }

// Returns the positions of the variants to keep, in order.
pub fn positions_without_copies(variants: [Variant], groups: Groups, disk: Disk) -> List<Int> {
  spec area = disk.file_area()
  proved require are_in(variants, area),
    every position, _ in groups { 0 <= position < variants.size }
  claim are_rising_positions(result, variants.size)
  claim every position, readers in groups {
    result.has(position) or every reader in readers {
      gets_equal_file(variants_at(variants, result), reader, variants[position], area)
    }
  }

  claim every position in result {
    groups.has(position) or any regional, _ in groups {
      not result.has(regional) and is_copy_of(variants[regional], variants[position], area)
    }
  }

  wanted = all_swaps(variants, groups, disk)
  var swaps = copy wanted, known = Findings {}

  // A copy that stays may in turn come between another copy and its original, so this repeats.
  loop {
    invariant are_swaps(swaps, variants, groups, area), known.are_true(variants, area)

    harmless = harmless_among(swaps, variants, groups, disk, edit known)
    if harmless.size == swaps.size { break }
    swaps = harmless
  }

  // A swap may have been held back by the original of another that was held back too.
  var held = wanted.filter(swap => not swaps.has(swap))
  while held.find_where(
    swap => are_harmless([swap] + copy swaps, variants, groups, disk, edit known)
  ) is some(i) {
    invariant are_swaps(swaps, variants, groups, area), are_swaps(held, variants, groups, area)
    invariant change_nothing(swaps, variants, groups, area), known.are_true(variants, area)

    swaps.insert(0, held.remove(i))
  }

  positions_after(swaps, variants.size, groups)
}

// Returns a swap for each copy that has readers, in order of label.
fn all_swaps(variants: [Variant], groups: Groups, disk: Disk) -> List<Swap> {
  spec area = disk.file_area()
  proved require are_in(variants, area),
    every position, _ in groups { 0 <= position < variants.size }
  claim are_swaps(result, variants, groups, area)

  var swaps = List<Swap>()
  for position in groups.keys().sorted() {
    if swap_for(variants, position, disk) is some(swap) { swaps.push(swap) }
  }

  swaps
}

// Returns none unless the variant at this position is a copy.
fn swap_for(variants: [Variant], position: Int, disk: Disk) -> Swap? {
  proved require are_in(variants, disk.file_area()), 0 <= position < variants.size
  claim if result is some(swap) {
    swap.position == position and is_swap(swap, variants, disk.file_area())
  }

  regional = variants[position]
  if regional.label.region == 0 { return none }
  label = Label { ..regional.label, region: 0 }
  original = variants.partition_point(one => one.label < label)
  found = try variants.get(original)
  if found.label != label or not are_equal_files(found, regional, disk) { return none }
  Swap { position, original }
}

fn are_equal_files(first: Variant, second: Variant, disk: Disk) -> Bool {
  proved require are_in([first, second], disk.file_area())
  claim result == hold_the_same(first, second, disk.file_area())

  :file(first_extent) = first.target else return false
  :file(second_extent) = second.target else return false
  disk.contents(first_extent) == disk.contents(second_extent)
}

// Returns the positions that are kept after these swaps, of a name with `count` variants.
fn positions_after(swaps: [Swap], count: Size, groups: Groups) -> List<Int> {
  proved require are_apart(swaps, count)
  claim result == kept_after(swaps, count, groups)

  var is_kept = List.filled_by(count, position => groups.has(position))
  for i, swap in swaps {
    invariant is_kept.size == count,
      every position in 0..count { is_kept[position] == stays(position, swaps[..i], groups) }

    is_kept[swap.position] = false
    is_kept[swap.original] = true
  }

  var positions = List<Int>()
  for position in 0..count {
    if is_kept[position] { positions.push(position) }
  }

  positions
}

fn Kept.after(swaps: [Swap], variants: [Variant], groups: Groups) -> Kept {
  proved require are_apart(swaps, variants.size)
  claim result.positions == kept_after(swaps, variants.size, groups), result.is_part_of(variants)

  positions = positions_after(swaps, variants.size, groups)
  var labels = List<Label>()
  for position in positions { labels.push(variants[position].label) }
  Kept { positions, labels }
}

// Returns the swaps whose readers would get the same contents, if all of them were made.
fn harmless_among(
  swaps: [Swap],
  variants: [Variant],
  groups: Groups,
  disk: Disk,
  edit known: Findings,
) -> List<Swap> {
  spec area = disk.file_area()
  proved require are_in(variants, area), are_swaps(swaps, variants, groups, area)
  proved require known.are_true(variants, area)
  claim are_swaps(result, variants, groups, area), known.are_true(variants, area)
  claim if result.size == swaps.size { change_nothing(swaps, variants, groups, area) }

  kept = Kept.after(swaps, variants, groups)
  var harmless = List<Swap>()
  for i, swap in swaps {
    invariant harmless.size < i or every earlier in swaps[..i] {
      changes_nothing(earlier, variants_at(variants, kept.positions), variants, groups, area)
    }

    if is_harmless(swap, kept, variants, groups, disk, edit known) { harmless.push(swap) }
  }

  harmless
}

// This stops at the first swap that does harm.
fn are_harmless(
  swaps: [Swap],
  variants: [Variant],
  groups: Groups,
  disk: Disk,
  edit known: Findings,
) -> Bool {
  spec area = disk.file_area()
  proved require are_in(variants, area), are_swaps(swaps, variants, groups, area)
  proved require known.are_true(variants, area)
  claim known.are_true(variants, area)
  claim if result { change_nothing(swaps, variants, groups, area) }

  kept = Kept.after(swaps, variants, groups)
  swaps.all(swap => is_harmless(swap, kept, variants, groups, disk, edit known))
}

// Whether each of a copy's readers gets the same contents from the variants that are kept.
fn is_harmless(
  swap: Swap,
  kept: Kept,
  variants: [Variant],
  groups: Groups,
  disk: Disk,
  edit known: Findings,
) -> Bool {
  spec area = disk.file_area()
  proved require are_in(variants, area), is_swap(swap, variants, area), groups.has(swap.position)
  proved require kept.is_part_of(variants), known.are_true(variants, area)
  claim known.are_true(variants, area)
  claim if result {
    changes_nothing(swap, variants_at(variants, kept.positions), variants, groups, area)
  }

  groups[swap.position].all(reader => {
    found = choose(reader, kept.labels.size, i => kept.labels[i]) else return false
    known.are_equal(kept.positions[found], swap.original, variants, disk)
  })
}

// Whether a variant is a file with an original's contents. This only reads them if it has to.
fn Findings.are_equal(
  edit self,
  found: Int,
  original: Int,
  variants: [Variant],
  disk: Disk,
) -> Bool {
  spec area = disk.file_area()
  proved require are_in(variants, area), @are_true(variants, area)
  proved require 0 <= found < variants.size, 0 <= original < variants.size
  proved require variants[original].target is :file(_)
  claim @are_true(variants, area),
    result == hold_the_same(variants[found], variants[original], area)

  if found == original { return true }

  // Most names never get this far, so the classes wait until now.
  if @classes.is_empty() {
    @classes = List.filled_by(variants.size, position => position)
  }

  (found_class, original_class) = (@classes[found], @classes[original])
  if found_class == original_class { return true }
  if @unequal.has((found, original)) { return false }
  if not are_equal_files(variants[found], variants[original], disk) {
    @unequal.add((found, original))
    return false
  }

  @classes = @classes.map(class => if class == found_class { original_class } else { class })
  true
}
