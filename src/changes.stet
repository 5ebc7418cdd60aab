// The changes to one variant, each of which keeps the catalog in step with the disk's files.

import ./block { EntryKey, max_name_size }
import ./catalog { Catalog }
import ./disk { Extent }
import ./items { size_of }
import ./label { Label }
import ./model { Content, is_change }
import ./variant { DirectoryId, Target }

pub const no_bytes = Extent { distance: 0, size: 0 }

// Where an exact path ends, whether or not there's a variant there.
pub data Place { key: EntryKey, label: Label } where key.name.size <= max_name_size

pub spec fn Place.holds(self, catalog: Catalog, target: Target?) -> Bool {
  items.has_target(catalog.items(), @key, @label, target)
}

// Whether the place now has this content, and every other variant is as it was.
pub spec fn Place.is_set(self, before: Catalog, after: Catalog, content: Content?) -> Bool {
  after.is_sound()
    and after.disk.capacity() == before.disk.capacity()
    and is_change(before.nodes(), after.nodes(), @key, @label, content)
}

pub fn store_file(edit catalog: Catalog, place: Place, contents: [u8]) {
  proved require catalog.is_sound()
  proved require if place.holds(catalog, none) {
    catalog.growth_for(place.key) + contents.size <= catalog.disk.gap_size()
  } else {
    place.holds(catalog, :file(no_bytes)) and contents.size <= catalog.disk.gap_size()
  }

  claim place.is_set(old catalog, catalog, :file(contents))

  extent = catalog.disk.store(contents)
  catalog.set(place.key, place.label, :file(extent))
  spec replaced: Target? = if place.holds(old catalog, none) { none } else { :file(no_bytes) }
  proof only_place_changed(old catalog, catalog, place, replaced, :file(extent))
}

pub fn store_directory(edit catalog: Catalog, place: Place, id: DirectoryId) {
  proved require catalog.is_sound(), place.holds(catalog, none)
  proved require catalog.growth_for(place.key) <= catalog.disk.gap_size()
  claim place.is_set(old catalog, catalog, :directory(id))

  catalog.set(place.key, place.label, :directory(id))
  proof only_place_changed(old catalog, catalog, place, none, :directory(id))
}

// Gives a file new contents where it lies, so they can't be larger than the old ones.
pub fn overwrite_file(edit catalog: Catalog, place: Place, old_extent: Extent, contents: [u8]) {
  proved require catalog.is_sound(), place.holds(catalog, :file(old_extent))
  proved require contents.size <= old_extent.size
  claim catalog.disk.free_bytes()
    >= (old catalog).disk.free_bytes() + old_extent.size - contents.size
  claim place.is_set(old catalog, catalog, :file(contents))

  proof items.one_place_aside(catalog.items(), place.key, place.label, :file(old_extent))
  var extent = no_bytes
  if contents.is_empty() {
    catalog.disk.free(old_extent)
  } else {
    extent = catalog.disk.overwrite(old_extent, contents)
  }

  catalog.set(place.key, place.label, :file(extent))
  proof only_place_changed(old catalog, catalog, place, :file(old_extent), :file(extent))
}

pub fn remove(edit catalog: Catalog, place: Place, target: Target) {
  proved require catalog.is_sound(), place.holds(catalog, target)
  claim place.is_set(old catalog, catalog, none)

  proof items.one_place_aside(catalog.items(), place.key, place.label, target)
  if target is :file(extent) { catalog.disk.free(extent) }
  catalog.set(place.key, place.label, none)
  proof only_place_changed(old catalog, catalog, place, target, none)
}

proof fn only_place_changed(
  was: Catalog,
  now: Catalog,
  place: Place,
  old_target: Target?,
  target: Target?,
) {
  spec before = was.disk.file_area()
  spec after = now.disk.file_area()

  require was.is_sound(), now.is_valid(), place.holds(was, old_target)
  require now.disk.capacity() == was.disk.capacity()
  require now.disk.live_size() == was.disk.live_size() - size_of(old_target) + size_of(target)
  require items.is_update(was.items(), now.items(), place.key, place.label, target)
  require model.keeps_files(was.items(), place.key, place.label, before, after)
  require if target is some(:file(extent)) {
    extent.is_in(after) and every item in was.items() {
      if not item.is_at(place.key, place.label) and item.variant.target is :file(other) {
        other.is_apart_from(extent)
      }
    }
  }

  claim place.is_set(was, now, target.map(it => model.content_of(it, after)))

  items.update_changes_size(was.items(), now.items(), place.key, place.label, old_target, target)
  model.update_is_a_change(was.items(), now.items(), before, after, place.key, place.label, target)
}
