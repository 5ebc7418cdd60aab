// The changes to one variant, each of which keeps the catalog in step with the disk's files.

import ./block { EntryKey, max_name_size }
import ./catalog { Catalog }
import ./disk { Extent }
import ./items { Item }
import ./label { Label }
import ./model { Content, is_change }
import ./variant { DirectoryId, Target, Variant }

// Where an exact path ends, whether or not there's a variant there.
pub data Place { key: EntryKey, label: Label } where key.name.size <= max_name_size

pub spec fn Place.holds(self, catalog: Catalog, target: Target) -> Bool {
  catalog.items().has(Item { key: @key, variant: Variant { label: @label, target } })
}

// Whether the place now has this content, and every other variant is as it was.
pub spec fn Place.is_set(self, before: Catalog, after: Catalog, content: Content?) -> Bool {
  after.is_sound() and is_change(before.nodes(), after.nodes(), @key, @label, content)
}

pub fn store_file(edit catalog: Catalog, place: Place, contents: [u8]) {
  proved require catalog.is_sound()
  claim place.is_set(old catalog, catalog, :file(contents))

  extent = catalog.disk.store(contents)
  catalog.set(place.key, place.label, :file(extent))
  proof only_place_changed(old catalog, catalog, place, :file(extent))
}

pub fn store_directory(edit catalog: Catalog, place: Place, id: DirectoryId) {
  proved require catalog.is_sound()
  claim place.is_set(old catalog, catalog, :directory(id))

  catalog.set(place.key, place.label, :directory(id))
  proof only_place_changed(old catalog, catalog, place, :directory(id))
}

// Gives a file new contents where it lies, so they can't be larger than the old ones.
pub fn overwrite_file(edit catalog: Catalog, place: Place, old_extent: Extent, contents: [u8]) {
  proved require catalog.is_sound(), place.holds(catalog, :file(old_extent))
  proved require contents.size <= old_extent.size
  claim place.is_set(old catalog, catalog, :file(contents))

  var extent = Extent { distance: 0, size: 0 }
  if contents.is_empty() {
    catalog.disk.free(old_extent)
  } else {
    extent = catalog.disk.overwrite(old_extent, contents)
  }

  catalog.set(place.key, place.label, :file(extent))
  proof only_place_changed(old catalog, catalog, place, :file(extent))
}

pub fn remove(edit catalog: Catalog, place: Place, target: Target) {
  proved require catalog.is_sound(), place.holds(catalog, target)
  claim place.is_set(old catalog, catalog, none)

  if target is :file(extent) { catalog.disk.free(extent) }
  catalog.set(place.key, place.label, none)
  proof only_place_changed(old catalog, catalog, place, none)
}

proof fn only_place_changed(was: Catalog, now: Catalog, place: Place, target: Target?) {
  spec before = was.disk.file_area()
  spec after = now.disk.file_area()

  require was.is_sound(), now.is_valid()
  require items.is_update(was.items(), now.items(), place.key, place.label, target)
  require model.keeps_files(was.items(), place.key, place.label, before, after)
  require if target is some(:file(extent)) {
    extent.is_in(after) and every item in was.items() {
      if not item.is_at(place.key, place.label) and item.variant.target is :file(other) {
        other.is_apart_from(extent)
      }
    }
  }

  claim place.is_set(was, now, target.map(it => model.content_of(it, after)))

  model.update_is_a_change(was.items(), now.items(), before, after, place.key, place.label, target)
}
