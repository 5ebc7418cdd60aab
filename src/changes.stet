// The changes to one variant, each of which keeps the catalog in step with the disk's files.

import ./block { EntryKey }
import ./catalog { Catalog }
import ./disk { Extent }
import ./items { size_of }
import ./model { Content, is_change }
import ./path { Place }
import ./variant { DirectoryId, Target }

// The extent of every empty file.
pub const no_bytes = Extent { distance: 0, size: 0 }

pub spec fn holds(catalog: Catalog, place: Place, target: Target?) -> Bool {
  items.has_target(catalog.items(), place.key, place.label, target)
}

// Whether the place now has this content, and every other variant is as it was.
pub spec fn is_set(before: Catalog, after: Catalog, place: Place, content: Content?) -> Bool {
  after.is_sound()
    and after.disk.capacity() == before.disk.capacity()
    and is_change(before.nodes(), after.nodes(), place.key, place.label, content)
}

// Whether a variant could have this target without compacting: the gap has any block that its name
// needs, and a file's bytes are still a hole.
pub spec fn has_room_to_restore(catalog: Catalog, key: EntryKey, target: Target) -> Bool {
  catalog.growth_for(key) <= catalog.disk.gap_size()
    and if target is :file(hole) {
      hole.is_in(catalog.disk.file_area())
        and hole.size <= catalog.disk.free_bytes() - catalog.disk.gap_size()
        and every item in catalog.items() {
          if item.variant.target is :file(other) { other.is_apart_from(hole) }
        }
    }
}

pub fn store_file(edit catalog: Catalog, place: Place, contents: [u8]) {
  proved require catalog.is_sound()
  proved require if holds(catalog, place, none) {
    catalog.growth_for(place.key) + contents.size <= catalog.disk.gap_size()
  } else {
    holds(catalog, place, :file(no_bytes)) and contents.size <= catalog.disk.gap_size()
  }

  claim is_set(old catalog, catalog, place, :file(contents))

  extent = catalog.disk.store(contents)
  catalog.set(place.key, place.label, :file(extent))
  spec replaced: Target? = if holds(old catalog, place, none) { none } else { :file(no_bytes) }
  proof only_place_changed(old catalog, catalog, place, replaced, :file(extent))
}

// Stores a file in the hole that its removal left.
pub fn restore_file(edit catalog: Catalog, place: Place, hole: Extent, contents: [u8]) {
  proved require catalog.is_sound(), holds(catalog, place, none)
  proved require has_room_to_restore(catalog, place.key, :file(hole)), contents.size <= hole.size
  claim is_set(old catalog, catalog, place, :file(contents))

  extent = catalog.disk.refill(hole, contents)
  catalog.set(place.key, place.label, :file(extent))
  proof only_place_changed(old catalog, catalog, place, none, :file(extent))
}

pub fn store_directory(edit catalog: Catalog, place: Place, id: DirectoryId) {
  proved require catalog.is_sound(), holds(catalog, place, none)
  proved require catalog.growth_for(place.key) <= catalog.disk.gap_size()
  claim is_set(old catalog, catalog, place, :directory(id))

  catalog.set(place.key, place.label, :directory(id))
  proof only_place_changed(old catalog, catalog, place, none, :directory(id))
}

// Gives a file new contents where it lies, so they can't be larger than the old ones.
pub fn overwrite_file(edit catalog: Catalog, place: Place, old_extent: Extent, contents: [u8]) {
  proved require catalog.is_sound(), holds(catalog, place, :file(old_extent))
  proved require contents.size <= old_extent.size
  claim catalog.disk.free_bytes()
    >= (old catalog).disk.free_bytes() + old_extent.size - contents.size
  claim is_set(old catalog, catalog, place, :file(contents))

  proof items.one_place_aside(catalog.items(), place.key, place.label, :file(old_extent))
  var extent = no_bytes
  if contents.is_empty() {
    catalog.disk.free(old_extent)
  } else {
    extent = catalog.disk.overwrite(old_extent, contents)
  }

  catalog.set(place.key, place.label, :file(extent))
  proof only_place_changed(old catalog, catalog, place, :file(old_extent), :file(extent))
}

pub fn remove(edit catalog: Catalog, place: Place, target: Target) {
  proved require catalog.is_sound(), holds(catalog, place, target)
  claim is_set(old catalog, catalog, place, none)
  claim has_room_to_restore(catalog, place.key, target)

  if target is :file(extent) { catalog.disk.free(extent) }
  catalog.set(place.key, place.label, none)
  proof only_place_changed(old catalog, catalog, place, target, none)
}

proof fn only_place_changed(
  was: Catalog,
  now: Catalog,
  place: Place,
  old_target: Target?,
  target: Target?,
) {
  spec before = was.disk.file_area()
  spec after = now.disk.file_area()

  require was.is_sound(), now.is_valid(), holds(was, place, old_target)
  require now.disk.capacity() == was.disk.capacity()
  require now.disk.live_size() == was.disk.live_size() - size_of(old_target) + size_of(target)
  require items.is_update(was.items(), now.items(), place.key, place.label, target)
  require model.keeps_files(was.items(), place.key, place.label, before, after)
  require if target is some(:file(extent)) {
    extent.is_in(after) and every item in was.items() {
      if not item.is_at(place.key, place.label) and item.variant.target is :file(other) {
        other.is_apart_from(extent)
      }
    }
  }

  claim is_set(was, now, place, target.map(it => model.content_of(it, after)))

  items.update_changes_size(was.items(), now.items(), place.key, place.label, old_target, target)
  model.update_is_a_change(was.items(), now.items(), before, after, place.key, place.label, target)
}
