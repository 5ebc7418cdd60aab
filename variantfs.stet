// A file system in which one name holds variants for different languages, scripts, regions and
// screens.
//
// A reader gives a Context and a plain path, such as "help/card.png", and gets the best variant at
// each step. A writer gives an exact path, such as "help;fr/card.png;*@128x64", in which a name
// with no label means the variant `*`. A call that fails changes nothing.

pub module

must only panic explicitly

part src/reading, src/writing

import ./src/block { EntryKey }
import ./src/catalog { Catalog, Named }
import ./src/changes { Stored }
import ./src/context
import ./src/disk { Extent, Site, block_size }
import ./src/error
import ./src/image
import ./src/items
import ./src/label
import ./src/model { Content, Node, Outcome, content_at, follow, is_change, place_at, step_from }
import ./src/path { Place, Steps, is_allowed_name, is_name, parse_exact_step, steps_of }
import ./src/ranking { accepts }
import ./src/trim
import ./src/variant { DirectoryId, Target, Variant, root }

pub type Label = label.Label
pub type BadLabel = label.BadLabel
pub type Pixels = label.Pixels
pub type Context = context.Context
pub type Capacity = disk.Capacity
pub type Error = error.Error
pub type Reason = error.Reason
pub type TooSmall = error.TooSmall
pub type BadImage = image.BadImage

// This has no lower limit, so that `resize` gets to refuse every size that's too small.
pub type WantedCapacity = Int where it < 1 << 32

pub type Volume {
  catalog: Catalog,
  last_directory: DirectoryId = root,
  // Until the next change, this lets the variant be added back without compacting. It isn't saved.
  last_removal: Removal? = none,
}
  claim @catalog.is_sound()
  claim if @last_removal is some(removal) {
    changes.has_room_for(@catalog, removal.key(), removal.hole.size, :hole(removal.hole))
  }
  claim model.has_allowed_names(@catalog.nodes()), model.is_tree(@catalog.nodes(), @last_directory)

type Removal { directory: DirectoryId, name: List<u8>, label: Label, kind: Kind, hole: Extent }

fn Removal.key(self) -> EntryKey { EntryKey { directory: @directory, name: @name } }

// Every variant on the volume, with its contents.
internal spec fn Volume.nodes(self) -> [Node] { @catalog.nodes() }

pub proof fn no_volume_has_a_tie(volume: Volume) { claim model.has_no_ties(volume.nodes()) }

internal proof fn no_variant_comes_twice(volume: Volume) {
  claim model.are_distinct(volume.nodes())
}

// Where a path leads by the rules in src/model.stet.
internal spec fn Volume.outcome(self, context: Context, path: [u8]) -> Outcome {
  follow(@nodes(), context, steps_of(path))
}

pub type Kind = file | directory

// What a path led to. The contents are borrowed from the volume, and a directory's are empty.
pub data Opened { label: Label, kind: Kind, contents: [u8], directory_reads: Int }

// A line of a listing. A directory's size is 0.
pub data Listed { name: Text, label: Label, kind: Kind, size: Size }

// Makes an empty volume of this many bytes.
pub fn Volume.new(capacity: Capacity) -> Volume {
  claim result.nodes().size == 0
  claim result.capacity() == capacity, result.free_bytes() == capacity - 4096

  Volume { catalog: Catalog.new(capacity) }
}

// Turns what `to_image` returned back into a volume, after checking all of it.
pub fn Volume.mount(take bytes: List<u8>) -> Volume fails BadImage {
  claim never panics
  claim terminates
  claim if succeeds { result.is_saved_in(bytes) }

  (catalog, last_directory) = image.mount(bytes)
  Volume { catalog, last_directory }
}

// Returns the whole disk, for saving or shipping. Its size is the volume's capacity.
pub fn Volume.to_image(self) -> List<u8> {
  claim never panics
  claim result.size == @capacity(), @is_saved_in(result)

  image.of_disk(@catalog.disk)
}

spec fn Volume.is_saved_in(self, bytes: [u8]) -> Bool { image.is_image_of(bytes, @catalog.disk) }

// That `mount` accepts each such image is only tested.
pub proof fn mounting_gives_back_what_was_saved(volume: Volume) {
  claim if volume.to_image() returns bytes and Volume.mount(bytes) returns mounted {
    mounted.nodes() == volume.nodes()
      and every key: EntryKey { mounted.room_for(key) == volume.room_for(key) }
  }

  if volume.to_image() returns bytes and Volume.mount(bytes) returns mounted {
    catalog.same_bytes_make_same_catalog(volume.catalog, mounted.catalog)
  }
}

pub fn Volume.capacity(self) -> Size { @catalog.disk.capacity() }

// A new variant takes the size of its contents, and sometimes a directory block of 4,096 bytes.
pub fn Volume.free_bytes(self) -> Size {
  // All is free but the header, the directory blocks and the files' contents.
  claim result
    == @capacity() - 4096 * (1 + @catalog.disk.block_count) - model.size_of_contents(@nodes())

  proof model.contents_take_the_files_size(@catalog.items(), @catalog.disk.file_area())
  @catalog.disk.free_bytes()
}

// The largest contents that a new variant of this name can have. It's negative if none would fit.
internal spec fn Volume.room_for(self, key: EntryKey) -> Int {
  @catalog.disk.free_bytes() - @catalog.growth_for(key)
}

// Follows a path, taking the context's best variant at each step.
pub fn Volume.open(self, context: Context, path: Str) -> Opened fails Error {
  from self
  claim never panics except [too_many_reads]
  claim if succeeds { accepts(context, result.label) }
  claim match @outcome(context, path) {
    :found(label, :file(bytes)) =>
      succeeds and result.label == label and result.kind == :file and result.contents == bytes
    :found(label, :directory(_)) =>
      succeeds and result.label == label and result.kind == :directory and result.contents.size == 0
    :refused(reason) => fails problem and problem.reason == reason
  }

  claim if succeeds and every name in steps_of(path) { model.fits_in_a_block(@nodes(), name) } {
    result.directory_reads == steps_of(path).size
  }

  (found, directory_reads) = @resolve(context, path)
  contents: [u8] = if found.target is :file(extent) { @catalog.disk.contents(extent) } else { [] }
  Opened { label: found.label, kind: kind_of(found.target), contents, directory_reads }
}

// Returns the contents of the file that `open` finds.
pub fn Volume.read(self, context: Context, path: Str) -> [u8] fails Error {
  from self
  claim never panics except [too_many_reads]
  claim match @outcome(context, path) {
    :found(_, :file(bytes)) => succeeds and result == bytes
    :found(_, :directory(_)) => fails problem and problem.reason == :is_a_directory
    :refused(reason) => fails problem and problem.reason == reason
  }

  opened = @open(context, path)
  if opened.kind is :directory { fail Error { reason: :is_a_directory, path } }
  opened.contents
}

// Returns the names in a directory that this context can open, each with the variant that it gets.
pub fn Volume.list(self, context: Context, path: Str) -> List<Listed> fails Error {
  claim never panics except [too_many_reads]
  claim match @outcome(context, path) {
    :found(_, :file(_)) => fails problem and problem.reason == :not_a_directory
    :found(_, :directory(id)) => succeeds and is_listing(@nodes(), context, id, result)
    :refused(reason) => fails problem and problem.reason == reason
  }

  (found, _) = @resolve(context, path)
  @list_directory(context, directory_of(found.target, path))
}

// The lines are in order. Each describes what opens by its name, and no other name opens.
spec fn is_listing(
  nodes: [Node],
  context: Context,
  directory: DirectoryId,
  lines: [Listed],
) -> Bool {
  (every i in 1..lines.size { lines[i - 1].name < lines[i].name })
    and (every line in lines {
      model.opened_in(nodes, context, directory, line.name) is :found(label, content)
        and line.describes(label, content)
    })
    and every name: Text {
      if model.opened_in(nodes, context, directory, name) is :found(_, _) {
        any line in lines { line.name == name }
      }
    }
}

spec fn Listed.describes(self, label: Label, content: Content) -> Bool {
  @label == label and match content {
    :file(bytes) => @kind == :file and @size == bytes.size
    :directory(_) => @kind == :directory and @size == 0
  }
}

// Returns every variant of every name in the directory at an exact path.
pub fn Volume.list_variants(self, path: Str) -> List<Listed> fails Error {
  claim never panics

  directory = if Steps(path).first() is none {
    root
  } else {
    directory_of(@existing(@locate(path), path), path)
  }

  @catalog.names(directory).flat_map(named => named.variants.map(one => describe(named.key, one)))
}

spec fn Volume.is_taken(self, place: Place) -> Bool { content_at(@nodes(), place) is not none }

// Adds a file at an exact path, whose directories have to exist.
pub fn Volume.add_file(edit self, path: Str, contents: [u8]) fails Error {
  spec was = old self
  claim never panics
  claim if fails { identical(self, was) }
  claim @capacity() == was.capacity()
  claim match place_at(was.nodes(), steps_of(path)) {
    none => fails
    some(place) if was.is_taken(place) => fails problem and problem.reason == :tie
    some(place) => if succeeds {
      is_change(was.nodes(), @nodes(), place.key, place.label, :file(contents))
    } else {
      fails problem
        and problem.reason == :full
        and was.free_bytes() < contents.size + block_size
        and was.room_for(place.key) < contents.size
    }
  }

  place = @locate_vacant(path)
  site = @make_room(place, :file, contents.size, path)
  @store(place, :file(contents, site))
}

// Adds an empty directory at an exact path.
pub fn Volume.add_directory(edit self, path: Str) fails Error {
  spec was = old self
  claim never panics
  claim if fails { identical(self, was) }
  claim @capacity() == was.capacity()
  claim match place_at(was.nodes(), steps_of(path)) {
    none => fails
    some(place) if was.is_taken(place) => fails problem and problem.reason == :tie
    some(place) => if succeeds {
      is_change(was.nodes(), @nodes(), place.key, place.label, :directory(@last_directory))
        and every node in @nodes() { node.key.directory != @last_directory }
    } else {
      fails problem
        and if was.last_directory == u32.max_value() {
          problem.reason == :out_of_ids
        } else {
          problem.reason == :full and was.free_bytes() < block_size and was.room_for(place.key) < 0
        }
    }
  }

  place = @locate_vacant(path)
  id = @last_directory.checked_add(1) else fail Error { reason: :out_of_ids, path }
  _ = @make_room(place, :directory, 0, path)
  @store(place, :directory(id))
}

// Gives new contents to the file at an exact path. It only needs room for what the file grows by.
pub fn Volume.replace_file(edit self, path: Str, contents: [u8]) fails Error {
  spec was = old self
  claim never panics
  claim if fails { identical(self, was) }
  claim @capacity() == was.capacity()
  claim if place_at(was.nodes(), steps_of(path)) is some(place)
      and content_at(was.nodes(), place) is some(:file(bytes))
      and contents.size <= was.free_bytes() + bytes.size {
    succeeds and is_change(was.nodes(), @nodes(), place.key, place.label, :file(contents))
  } else {
    fails
  }

  place = @locate(path)
  :file(old_extent) = @existing(place, path) else fail Error { reason: :is_a_directory, path }
  if contents.size > @free_bytes() + old_extent.size { fail Error { reason: :full, path } }
  if contents.size <= old_extent.size { return @store(place, :file(contents, :over(old_extent))) }

  // The file is emptied first, so that compacting doesn't take its freed bytes for a live file.
  @store(place, :file([], :over(old_extent)))
  @widen_gap(contents.size)
  proof @place_is_free(place)
  @store(place, :file(contents, :gap))
}

// Removes the file or empty directory at an exact path. The name's other variants stay. Until the
// next change, there's room to add it back, and that doesn't compact the volume.
pub fn Volume.remove(edit self, path: Str) fails Error {
  spec was = old self
  claim never panics
  claim if fails { identical(self, was) }
  claim @capacity() == was.capacity()
  claim if succeeds {
    place_at(@nodes(), steps_of(path)) == place_at(was.nodes(), steps_of(path))
  }

  claim if place_at(was.nodes(), steps_of(path)) is some(place)
      and content_at(was.nodes(), place) is some(content)
      and every node in was.nodes() { content != :directory(node.key.directory) } {
    succeeds
      and is_change(was.nodes(), @nodes(), place.key, place.label, none)
      and @room_for(place.key) >= if content is :file(bytes) { bytes.size } else { 0 }
  } else {
    fails
  }

  place = @locate(path)
  target = @existing(place, path)
  if target is :directory(id) and @catalog.has_names_in(id) {
    fail Error { reason: :not_empty, path }
  }

  hole = changes.remove(edit @catalog, place, target)
  @last_removal = Removal {
    directory: place.key.directory,
    name: place.key.name,
    label: place.label,
    kind: kind_of(target),
    hole,
  }

  proof no_volume_has_a_tie(was)
  proof model.removal_keeps_places(was.nodes(), @catalog.nodes(), place, steps_of(path))
}

// Returns a new volume with only the variants that some context of the fleet gets. It has no free
// space until it's resized.
//
// With `leave_out_copies`, a file that has a region gives way to the one with the same contents and
// the same label less the region, unless some context would then read something else.
pub fn Volume.trimmed(self, fleet: [Context], leave_out_copies: Bool = false) -> Volume {
  claim never panics
  claim result.free_bytes() == 0, result.capacity() <= @capacity() - @free_bytes()
  claim every node in result.nodes() { @nodes().has(node) }
  claim every context in fleet {
    model.reads_the_same_contents(@nodes(), result.nodes(), context)
  }

  claim leave_out_copies
    or every context in fleet { model.reads_the_same(@nodes(), result.nodes(), context) }
  claim model.keeps_nothing_else(@nodes(), result.nodes(), fleet, leave_out_copies)

  Volume {
    catalog: trim.trimmed(@catalog, fleet, leave_out_copies),
    last_directory: @last_directory,
  }
}

pub fn Volume.resize(edit self, capacity: WantedCapacity) fails TooSmall {
  claim never panics
  claim if fails { identical(self, old self) }
  claim @nodes() == (old self).nodes()
  claim fails == (capacity < (old self).capacity() - (old self).free_bytes())
  claim if fails problem { problem.needed == @capacity() - @free_bytes() }
  claim if succeeds {
    @capacity() == capacity
      and @free_bytes() == (old self).free_bytes() + capacity - (old self).capacity()
  }

  needed = @catalog.disk.used_bytes()
  if capacity < needed { fail TooSmall { needed } }
  @widen_gap(@capacity() - capacity)
  @catalog.disk.resize(capacity)
}
