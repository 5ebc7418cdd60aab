// Decides which of a name's regional copies a trim leaves out. A copy is a file that has a region,
// and the same contents as the file with its label less the region, which is its original.
//
// An original ranks below its copy, and another variant may rank between them: the next region in a
// reader's run, or a variant for another screen. So a copy stays if its readers would otherwise
// get different contents.
//
// Keeping an original in place of its copy is a swap, which is safe if the copy's readers still get
// the same contents. That depends on which other swaps are made, so two searches choose them:
// 1. `drop_unsafe` starts from every swap, and drops swaps until those that are left are safe.
// 2. `take_back` then tries the dropped ones again, one at a time.

part proofs/copies

import ./context { Context, choose }
import ./disk { Disk }
import ./items { is_best_of }
import ./label { Label }
import ./variant { Variant, files_are_in }

// The readers of each of a name's variants that has any, by its position.
pub type Groups = Map<Int, List<read Context>>

// The positions of a copy that has readers, and of the original that could be kept instead.
data Swap { position: Int, original: Int }

// The variants that are left after some swaps.
data Kept { positions: List<Int>, labels: List<Label> }

// One name, while its swaps are chosen.
type Search {
  variants: [Variant],
  groups: read Groups,
  disk: read Disk,
  comparisons: Comparisons = Comparisons {},
}
  claim files_are_in(@variants, @disk.file_area())
  claim every position, _ in @groups { 0 <= position < @variants.size }
  claim @comparisons.are_true(@variants, @disk.file_area())

// What comparing a name's files has shown so far, by their positions. Files can be large, so they
// mustn't be compared again for each reader or pass. Those of one class are known to be equal.
data Comparisons { classes: List<Int> = [], unequal: Set<(Int, Int)> = Set() }

// Returns the positions of the variants to keep, in order.
pub fn positions_without_copies(variants: [Variant], groups: Groups, disk: Disk) -> List<Int> {
  spec area = disk.file_area()
  proved require files_are_in(variants, area),
    every position, _ in groups { 0 <= position < variants.size }
  claim are_rising_positions(result, variants.size)
  claim every position, readers in groups {
    result.has(position) or every reader in readers {
      gets_equal_file(variants_at(variants, result), reader, variants[position], area)
    }
  }

  claim every position in result {
    groups.has(position) or any regional, _ in groups {
      not result.has(regional) and is_copy_of(variants[regional], variants[position], area)
    }
  }

  var search = Search { variants, groups, disk }
  wanted = search.all_swaps()
  safe = search.drop_unsafe(copy wanted)
  dropped = wanted.filter(swap => not safe.has(swap))
  swaps = search.take_back(dropped, safe)
  search.positions_after(swaps)
}

// Returns a swap for each copy that has readers, in order of label.
fn Search.all_swaps(self) -> List<Swap> {
  claim @allows(result)

  var swaps = List<Swap>()
  for position in @groups.keys().sorted() {
    if @swap_for(position) is some(swap) { swaps.push(swap) }
  }

  swaps
}

// Returns none unless the variant at this position is a copy.
fn Search.swap_for(self, position: Int) -> Swap? {
  proved require 0 <= position < @variants.size
  claim if result is some(swap) {
    swap.position == position and is_swap(swap, @variants, @disk.file_area())
  }

  regional = @variants[position]
  if regional.label.region == 0 { return none }
  label = Label { ..regional.label, region: 0 }
  original = @variants.partition_point(one => one.label < label)
  found = try @variants.get(original)
  if found.label != label or not are_equal_files(found, regional, @disk) { return none }
  Swap { position, original }
}

// Drops each swap whose readers would get other contents if all were made. A copy that stays may in
// turn come between another copy and its original, so this repeats until none is dropped.
fn Search.drop_unsafe(edit self, take swaps: List<Swap>) -> List<Swap> {
  proved require @allows(swaps)
  claim @allows(result), @are_safe(result)

  loop {
    kept = @kept_by(swaps)
    var left = List<Swap>()
    for i, swap in swaps {
      invariant left.size < i or every earlier in swaps[..i] { @is_safe(earlier, kept.positions) }

      if @readers_get_the_same(swap, kept) { left.push(swap) }
    }

    if left.size == swaps.size { return swaps }
    swaps = left
  }
}

// A swap may have been dropped because of the original of another that was dropped too. This adds
// the first dropped swap that can join the safe ones after all, and repeats until none can.
fn Search.take_back(edit self, take dropped: List<Swap>, take safe: List<Swap>) -> List<Swap> {
  proved require @allows(dropped), @allows(safe), @are_safe(safe)
  claim @allows(result), @are_safe(result)

  while dropped.find_where(candidate => @can_join(candidate, safe)) is some(i) {
    invariant @allows(dropped), @allows(safe), @are_safe(safe)

    safe.insert(0, dropped.remove(i))
  }

  safe
}

// Whether the swaps would all be safe with one more.
fn Search.can_join(edit self, candidate: Swap, safe: [Swap]) -> Bool {
  proved require @allows([candidate]), @allows(safe)
  claim if result { @are_safe([candidate] + safe) }

  // The candidate has been unsafe before, so checking it first usually spares checking the others.
  swaps = [candidate] + copy safe
  kept = @kept_by(swaps)
  swaps.all(swap => @readers_get_the_same(swap, kept))
}

// Whether each of a copy's readers gets the same contents from the variants that are kept.
fn Search.readers_get_the_same(edit self, swap: Swap, kept: Kept) -> Bool {
  proved require @allows([swap]), kept.is_part_of(@variants)
  claim if result { @is_safe(swap, kept.positions) }

  readers = @groups[swap.position]
  for i, reader in readers {
    invariant every earlier in readers[..i] {
      gets_equal_file(
        variants_at(@variants, kept.positions),
        earlier,
        @variants[swap.position],
        @disk.file_area(),
      )
    }

    found = @choice(reader, kept) else return false
    if not @comparisons.are_equal(found, swap.original, @variants, @disk) { return false }
  }

  true
}

// Returns the position, among all of the name's variants, of the kept one that a reader gets.
fn Search.choice(self, reader: Context, kept: Kept) -> Int? {
  proved require kept.is_part_of(@variants)
  claim if result is some(position) {
    0 <= position < @variants.size
      and is_best_of(variants_at(@variants, kept.positions), reader, @variants[position])
  }

  found = try choose(reader, kept.labels.size, i => kept.labels[i])
  kept.positions[found]
}

fn Search.kept_by(self, swaps: [Swap]) -> Kept {
  proved require @allows(swaps)
  claim result.positions == kept_after(swaps, @variants.size, @groups), result.is_part_of(@variants)

  positions = @positions_after(swaps)
  var labels = List<Label>()
  for position in positions { labels.push(@variants[position].label) }
  Kept { positions, labels }
}

// Returns the positions that are kept after these swaps.
fn Search.positions_after(self, swaps: [Swap]) -> List<Int> {
  proved require are_apart(swaps, @variants.size)
  claim result == kept_after(swaps, @variants.size, @groups)

  count = @variants.size
  var is_kept = List.filled_by(count, position => @groups.has(position))
  for i, swap in swaps {
    invariant is_kept.size == count,
      every position in 0..count { is_kept[position] == stays(position, swaps[..i], @groups) }

    is_kept[swap.position] = false
    is_kept[swap.original] = true
  }

  var positions = List<Int>()
  for position in 0..count {
    if is_kept[position] { positions.push(position) }
  }

  positions
}

// Whether a variant is a file with an original's contents. This only reads them if it has to.
fn Comparisons.are_equal(
  edit self,
  found: Int,
  original: Int,
  variants: [Variant],
  disk: Disk,
) -> Bool {
  spec area = disk.file_area()
  proved require files_are_in(variants, area), @are_true(variants, area)
  proved require 0 <= found < variants.size, 0 <= original < variants.size
  proved require variants[original].target is :file(_)
  claim @are_true(variants, area),
    result == hold_the_same(variants[found], variants[original], area)

  if found == original { return true }

  // Most names never get this far, so the classes wait until now.
  if @classes.is_empty() {
    @classes = List.filled_by(variants.size, position => position)
  }

  (found_class, original_class) = (@classes[found], @classes[original])
  if found_class == original_class { return true }
  if @unequal.has((found, original)) { return false }
  if not are_equal_files(variants[found], variants[original], disk) {
    @unequal.add((found, original))
    return false
  }

  @classes = @classes.map(class => if class == found_class { original_class } else { class })
  true
}

fn are_equal_files(first: Variant, second: Variant, disk: Disk) -> Bool {
  proved require files_are_in([first, second], disk.file_area())
  claim result == hold_the_same(first, second, disk.file_area())

  :file(first_extent) = first.target else return false
  :file(second_extent) = second.target else return false
  disk.contents(first_extent) == disk.contents(second_extent)
}
