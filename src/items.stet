// A catalog as claims see it: one list of every variant of every name, with no blocks.

import ./block { Entry, EntryKey, are_sorted, records_for }
import ./context { Context }
import ./disk { Extent, are_laid_out, total_size }
import ./label { Label }
import ./ranking { accepts, beats }
import ./variant { Target, Variant, labels_rise, record_size, variants_in }

pub spec data Item { key: EntryKey, variant: Variant }

pub spec fn Item.is_at(self, key: EntryKey, label: Label) -> Bool {
  @key == key and @variant.label == label
}

pub spec fn Item.is_before(self, later: Item) -> Bool {
  @key < later.key or (@key == later.key and @variant.label < later.variant.label)
}

// So no name has two variants with the same label.
pub spec fn items_rise(items: [Item]) -> Bool {
  every j in 0..items.size {
    every i in 0..j { items[i].is_before(items[j]) }
  }
}

pub spec fn tagged(key: EntryKey, variants: [Variant]) -> [Item] {
  variants.map(variant => Item { key, variant })
}

pub spec fn items_of(entries: [Entry]) -> [Item] {
  entries.flat_map(entry => tagged(entry.key, variants_in(entry.records)))
}

pub spec fn files_of(items: [Item]) -> [Extent] {
  items.flat_map(item => if item.variant.target is :file(extent) { [extent] } else { [] })
}

// Whether `after` is `before` with one variant added, replaced or left out.
pub spec fn is_update(
  before: [Item],
  after: [Item],
  key: EntryKey,
  label: Label,
  target: Target?,
) -> Bool {
  (every item in before { item.is_at(key, label) or after.has(item) })
    and (every item in after {
      if item.is_at(key, label) { item.variant.target == target } else { before.has(item) }
    })
    and (target is none or any item in after { item.is_at(key, label) })
}

pub spec fn is_best_of(variants: [Variant], context: Context, choice: Variant?) -> Bool {
  best = choice else return every one in variants { not accepts(context, one.label) }
  variants.has(best)
    and accepts(context, best.label)
    and every one in variants { not beats(context, one.label, best.label) }
}

pub spec fn is_best(items: [Item], key: EntryKey, context: Context, choice: Variant?) -> Bool {
  best = choice
    else return every item in items { item.key != key or not accepts(context, item.variant.label) }

  items.has(Item { key, variant: best }) and accepts(context, best.label) and every item in items {
    item.key != key or not beats(context, item.variant.label, best.label)
  }
}

// A key's records hold its items, even if they're cut into several entries.
pub proof fn records_hold_items(entries: [Entry], key: EntryKey) {
  require every entry in entries { entry.is_whole() }
  claim records_for(entries, key).size % record_size == 0
  claim items_of(entries).filter(item => item.key == key)
    == tagged(key, variants_in(records_for(entries, key)))

  if entries.last() is some(last) {
    spec earlier = entries[..entries.size - 1]
    records_hold_items(earlier, key)
    variant.variants_of_joined(records_for(earlier, key), last.records)
    spec own = tagged(last.key, variants_in(last.records))
    if last.key == key { filter_all(own, item => item.key == key) }
  }
}

// The same, for entries that all have that key.
pub proof fn pieces_hold_items(pieces: [Entry], key: EntryKey) {
  require every entry in pieces { entry.is_whole() and entry.key == key }
  claim items_of(pieces) == tagged(key, variants_in(records_for(pieces, key)))

  records_hold_items(pieces, key)
}

pub proof fn variants_are_the_items(items: [Item], key: EntryKey, variants: [Variant]) {
  require items_rise(items), items.filter(item => item.key == key) == tagged(key, variants)
  claim labels_rise(variants), has_variants(items, key, variants)
}

// Whether these are all of a name's variants.
pub spec fn has_variants(items: [Item], key: EntryKey, variants: [Variant]) -> Bool {
  (every one in variants { items.has(Item { key, variant: one }) })
    and every item in items { item.key != key or variants.has(item.variant) }
}

pub proof fn one_name_is_updated(
  left: [Item],
  right: [Item],
  key: EntryKey,
  before: [Variant],
  after: [Variant],
  label: Label,
  target: Target?,
) {
  spec was = left + tagged(key, before) + right
  spec now = left + tagged(key, after) + right

  require every item in left { item.key < key }, every item in right { key < item.key }
  require items_rise(was), labels_rise(after), variant.is_update(before, after, label, target)

  claim items_rise(now), is_update(was, now, key, label, target)

  prove items_rise(left) by { prove left == was[..left.size] }
}

pub spec fn files_are_apart(items: [Item], area: [u8]) -> Bool {
  every item in items {
    if item.variant.target is :file(extent) {
      extent.is_in(area) and every other in items {
        if other.variant.target is :file(other_extent) {
          other.is_at(item.key, item.variant.label) or extent.is_apart_from(other_extent)
        }
      }
    }
  }
}

// The disk is given a list of files, with no names to tell them apart by.
pub proof fn files_are_listed(items: [Item], area: [u8]) {
  require items_rise(items)
  claim files_are_apart(items, area) == are_laid_out(files_of(items), area)
  claim size_of_files(items) == total_size(files_of(items))

  if items.last() is some(last) {
    spec earlier = items[..items.size - 1]
    files_are_listed(earlier, area)
    prove every item in earlier {
      if item.variant.target is :file(extent) { files_of(earlier).has(extent) }
    }

    prove every extent in files_of(earlier) {
      any item in earlier { item.variant.target == :file(extent) }
    }

    if last.variant.target is :file(extent) {
      spec is_clear = extent.is_in(area)
        and every other in files_of(earlier) { other.is_apart_from(extent) }
      prove files_are_apart(items, area) == (files_are_apart(earlier, area) and is_clear)
    }
  }
}

// A variant after the disk is compacted.
pub spec fn moved(variant: Variant, distances: Map<u32, u32>) -> Variant {
  :file(extent) = variant.target else return variant
  Variant { label: variant.label, target: :file(extent.moved_by(distances)) }
}

pub spec fn all_moved(items: [Item], distances: Map<u32, u32>) -> [Item] {
  items.map(item => Item { key: item.key, variant: moved(item.variant, distances) })
}

pub spec fn size_of(target: Target?) -> Int {
  if target is some(:file(extent)) { Int(extent.size) } else { 0 }
}

pub spec fn size_of_files(items: [Item]) -> Int { items.sum(item => size_of(item.variant.target)) }

pub proof fn part_weighs_less(part: [Item], whole: [Item], weight: fn(Item) -> Int) {
  require items_rise(part), items_rise(whole), every item in part { whole.has(item) }
  require every item in whole { weight(item) >= 0 }
  claim part.sum(weight) <= whole.sum(weight)

  if whole.last() is some(last) {
    spec earlier = whole[..whole.size - 1]
    spec rest = if part.last() == last { part[..part.size - 1] } else { part }
    part_weighs_less(rest, earlier, weight)
  }
}

// The files' total size changes by just what the one at this place does.
pub proof fn update_changes_size(
  was: [Item],
  now: [Item],
  key: EntryKey,
  label: Label,
  old_target: Target?,
  target: Target?,
) {
  spec others = was.filter(item => not item.is_at(key, label))
  spec new_others = now.filter(item => not item.is_at(key, label))

  require items_rise(was), items_rise(now), is_update(was, now, key, label, target)
  require has_target(was, key, label, old_target)

  claim size_of_files(now) == size_of_files(was) - size_of(old_target) + size_of(target)

  one_place_aside(now, key, label, target)
  part_weighs_less(others, new_others, item => size_of(item.variant.target))
  part_weighs_less(new_others, others, item => size_of(item.variant.target))
}

// Whether this is the target of the variant with this key and label, or none if there isn't one.
pub spec fn has_target(items: [Item], key: EntryKey, label: Label, target: Target?) -> Bool {
  present = target else return every item in items { not item.is_at(key, label) }
  items.has(Item { key, variant: Variant { label, target: present } })
}

pub proof fn one_place_aside(items: [Item], key: EntryKey, label: Label, target: Target?) {
  spec others = items.filter(item => not item.is_at(key, label))

  require items_rise(items), has_target(items, key, label, target)

  claim size_of_files(items) == size_of_files(others) + size_of(target), size_of_files(others) >= 0

  if items.find_where(item => item.is_at(key, label)) is some(at) {
    prove items == items[..at] + [items[at]] + items[at + 1..]
    filter_all(items[..at], item => not item.is_at(key, label))
    filter_all(items[at + 1..], item => not item.is_at(key, label))
    prove others == items[..at] + items[at + 1..]
  }
}
