// The changes to one variant, each of which keeps the catalog in step with the disk's files.

import ./block { EntryKey }
import ./catalog { Catalog }
import ./disk { Extent, Site }
import ./items { size_of }
import ./model { Content, is_change }
import ./path { Place }
import ./variant { DirectoryId, Target }

// The extent of every empty file.
pub const no_bytes = Extent.new(0, 0)

// What a change puts at a place.
pub type Stored = file([u8], Site) | directory(DirectoryId)

pub spec fn Stored.content(self) -> Content {
  match self {
    :file(contents, _) => :file(contents)
    :directory(id) => :directory(id)
  }
}

pub spec fn holds(catalog: Catalog, place: Place, target: Target?) -> Bool {
  items.has_target(catalog.items(), place.key, place.label, target)
}

// Whether the place now has this content, and every other variant is as it was.
pub spec fn is_set(before: Catalog, after: Catalog, place: Place, content: Content?) -> Bool {
  after.is_sound()
    and after.disk.capacity() == before.disk.capacity()
    and is_change(before.nodes(), after.nodes(), place.key, place.label, content)
}

// Whether a new variant of this name, with contents of this size, can be stored at this site
// without compacting. Any directory block that it needs comes out of the gap.
pub spec fn has_room_for(catalog: Catalog, key: EntryKey, size: Int, site: Site) -> Bool {
  catalog.disk.can_store(size, site) and match site {
    :gap => catalog.growth_for(key) + size <= catalog.disk.gap_size()
    :hole(hole) => catalog.growth_for(key) <= catalog.disk.gap_size()
      and hole.is_in(catalog.disk.file_area())
      and every item in catalog.items() {
        if item.variant.target is :file(other) { other.is_apart_from(hole) }
      }
    :over(_) => false
  }
}

// A file can be new, go over the one at its place, or be stored in the gap if that one is empty.
pub spec fn can_store(catalog: Catalog, place: Place, stored: Stored) -> Bool {
  match stored {
    :file(contents, :over(file)) =>
      holds(catalog, place, :file(file)) and contents.size <= file.size
    :file(contents, :gap) if holds(catalog, place, :file(no_bytes)) =>
      contents.size <= catalog.disk.gap_size()
    :file(contents, site) =>
      holds(catalog, place, none) and has_room_for(catalog, place.key, contents.size, site)
    :directory(_) => holds(catalog, place, none) and has_room_for(catalog, place.key, 0, :gap)
  }
}

pub fn store(edit catalog: Catalog, place: Place, stored: Stored) {
  proved require catalog.is_sound(), can_store(catalog, place, stored)
  claim is_set(old catalog, catalog, place, stored.content())
  claim if stored is :file(contents, :over(file)) {
    catalog.disk.free_bytes() >= (old catalog).disk.free_bytes() + file.size - contents.size
  }

  spec replaced: Target? = if stored is :file(_, :over(file)) {
    :file(file)
  } else if holds(catalog, place, none) {
    none
  } else {
    :file(no_bytes)
  }

  proof items.one_place_aside(catalog.items(), place.key, place.label, replaced)
  target: Target = match stored {
    :file(contents, site) => :file(catalog.disk.store(contents, site))
    :directory(id) => :directory(id)
  }

  catalog.set(place.key, place.label, target)
  proof only_place_changed(old catalog, catalog, place, replaced, target)
}

// Returns the hole that this leaves, which is empty for a directory.
pub fn remove(edit catalog: Catalog, place: Place, target: Target) -> Extent {
  proved require catalog.is_sound(), holds(catalog, place, target)
  claim is_set(old catalog, catalog, place, none)
  claim result.size == size_of(target), has_room_for(catalog, place.key, result.size, :hole(result))

  hole = if target is :file(extent) { extent } else { no_bytes }
  catalog.disk.free(hole)
  catalog.set(place.key, place.label, none)
  proof only_place_changed(old catalog, catalog, place, target, none)
  hole
}

proof fn only_place_changed(
  was: Catalog,
  now: Catalog,
  place: Place,
  old_target: Target?,
  target: Target?,
) {
  spec before = was.disk.file_area()
  spec after = now.disk.file_area()

  require was.is_sound(), now.is_valid(), holds(was, place, old_target)
  require now.disk.capacity() == was.disk.capacity()
  require now.disk.live_size() == was.disk.live_size() - size_of(old_target) + size_of(target)
  require items.is_update(was.items(), now.items(), place.key, place.label, target)
  require model.keeps_files(was.items(), place.key, place.label, before, after)
  require if target is some(:file(extent)) {
    extent.is_in(after) and every item in was.items() {
      if not item.is_at(place.key, place.label) and item.variant.target is :file(other) {
        other.is_apart_from(extent)
      }
    }
  }

  claim is_set(was, now, place, target.map(it => model.content_of(it, after)))

  items.update_changes_size(was.items(), now.items(), place.key, place.label, old_target, target)
  model.update_is_a_change(was.items(), now.items(), before, after, place.key, place.label, target)
}
