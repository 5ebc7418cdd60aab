// A file system in which one name holds variants for different languages, scripts and screens.
//
// A reader gives a Context and a plain path, such as "help/card.png", and gets the best variant at
// each step. A writer gives an exact path, such as "help;fr/card.png;*@128x64", in which a name
// with no label means the variant `*`. A call that fails changes nothing.

pub module

import ./src/block { EntryKey }
import ./src/catalog { Catalog }
import ./src/context
import ./src/disk
import ./src/error
import ./src/image
import ./src/label
import ./src/path { Steps, is_name, parse_exact_step }
import ./src/ranking { accepts }
import ./src/trim
import ./src/variant { DirectoryId, Target, Variant, root }

pub type Label = label.Label
pub type BadLabel = label.BadLabel
pub type Pixels = label.Pixels
pub type Context = context.Context
pub type Capacity = disk.Capacity
pub type Error = error.Error
pub type Reason = error.Reason
pub type TooSmall = error.TooSmall
pub type BadImage = image.BadImage

pub type Volume { catalog: Catalog, last_directory: DirectoryId = root }

pub type Kind = file | directory

// What a path led to. The contents are borrowed from the volume, and a directory's are empty.
pub data Opened { label: Label, kind: Kind, contents: [u8], directory_reads: Int }

// A line of a listing. A directory's size is 0.
pub data Listed { name: Text, label: Label, kind: Kind, size: Size }

// Makes an empty volume of this many bytes.
pub fn Volume.new(capacity: Capacity) -> Volume { Volume { catalog: Catalog.new(capacity) } }

// Turns what `to_image` returned back into a volume, after checking all of it.
pub fn Volume.mount(take bytes: List<u8>) -> Volume fails BadImage {
  (catalog, last_directory) = image.mount(bytes)
  Volume { catalog, last_directory }
}

// Returns the whole disk, for saving or shipping. Its size is the volume's capacity.
pub fn Volume.to_image(self) -> List<u8> { image.of_disk(@catalog.disk) }

pub fn Volume.capacity(self) -> Size { @catalog.disk.capacity() }

// A new variant takes the size of its contents, and sometimes a directory block of 4,096 bytes.
pub fn Volume.free_bytes(self) -> Size { @catalog.disk.free_bytes() }

// Follows a path, taking the context's best variant at each step.
pub fn Volume.open(self, context: Context, path: Str) -> Opened fails Error {
  from self
  claim if succeeds { accepts(context, result.label) }

  (found, directory_reads) = @resolve(context, path)
  contents: [u8] = if found.target is :file(extent) { @catalog.disk.contents(extent) } else { [] }
  Opened { label: found.label, kind: kind_of(found.target), contents, directory_reads }
}

// Returns the contents of the file that `open` finds.
pub fn Volume.read(self, context: Context, path: Str) -> [u8] fails Error {
  from self

  opened = @open(context, path)
  if opened.kind is :directory { fail Error { reason: :is_a_directory, path } }
  opened.contents
}

// Returns the names in a directory that this context can open, each with the variant that it gets.
pub fn Volume.list(self, context: Context, path: Str) -> List<Listed> fails Error {
  (found, _) = @resolve(context, path)
  @catalog.names(directory_of(found.target, path)).filter_map(named => {
    describe(named.key, named.variants[try named.choice(context)])
  })
}

// Returns every variant of every name in the directory at an exact path.
pub fn Volume.list_variants(self, path: Str) -> List<Listed> fails Error {
  directory = if Steps(path).count() == 0 {
    root
  } else {
    directory_of(@existing(@locate(path), path), path)
  }

  @catalog.names(directory).flat_map(named => named.variants.map(one => describe(named.key, one)))
}

// Adds a file at an exact path, whose directories have to exist.
pub fn Volume.add_file(edit self, path: Str, contents: [u8]) fails Error {
  claim if fails { identical(self, old self) }

  place = @locate_vacant(path)
  @make_room(@catalog.bytes_to_add(place.key) + contents.size, path)
  @store_file(place, contents)
}

// Adds an empty directory at an exact path.
pub fn Volume.add_directory(edit self, path: Str) fails Error {
  claim if fails { identical(self, old self) }

  place = @locate_vacant(path)
  id = @last_directory.checked_add(1) else fail Error { reason: :out_of_ids, path }
  @make_room(@catalog.bytes_to_add(place.key), path)
  @catalog.set(place.key, place.label, :directory(id))
  @last_directory = id
}

// Gives new contents to the file at an exact path. It only needs room for what the file grows by.
pub fn Volume.replace_file(edit self, path: Str, contents: [u8]) fails Error {
  claim if fails { identical(self, old self) }

  place = @locate(path)
  :file(old_extent) = @existing(place, path) else fail Error { reason: :is_a_directory, path }
  if contents.size > @free_bytes() + old_extent.size { fail Error { reason: :full, path } }

  if 0 < contents.size <= old_extent.size {
    extent = @catalog.disk.overwrite(old_extent, contents)
    return @catalog.set(place.key, place.label, :file(extent))
  }

  // The file is emptied first, so that compacting doesn't take its freed bytes for a live file.
  @catalog.disk.free(old_extent)
  @store_file(place, [])
  if contents.size > @catalog.disk.gap_size() { @catalog.compact() }
  @store_file(place, contents)
}

// Removes the file or empty directory at an exact path. The name's other variants stay.
pub fn Volume.remove(edit self, path: Str) fails Error {
  claim if fails { identical(self, old self) }

  place = @locate(path)
  match @existing(place, path) {
    :file(extent) => @catalog.disk.free(extent)
    :directory(id) => if not @catalog.names(id).is_empty() {
      fail Error { reason: :not_empty, path }
    }
  }

  @catalog.set(place.key, place.label, none)
}

// Returns a copy with only the variants that some context of the fleet gets. It has no free space
// until it's resized.
pub fn Volume.trimmed(self, fleet: [Context]) -> Volume {
  Volume { catalog: trim.trimmed(@catalog, fleet), last_directory: @last_directory }
}

pub fn Volume.resize(edit self, capacity: Capacity) fails TooSmall {
  claim if fails { identical(self, old self) }

  needed = @catalog.disk.used_bytes()
  if capacity < needed { fail TooSmall { needed } }
  if @capacity() - capacity > @catalog.disk.gap_size() { @catalog.compact() }
  @catalog.disk.resize(capacity)
}

// Returns the variant that a reader's path leads to, and how many directory blocks were read.
fn Volume.resolve(self, context: Context, path: Str) -> (Variant, Int) {
  var current = Variant { label: Label.neutral(), target: :directory(root) }, total_reads = 0
  for name in Steps(path) {
    if not is_name(name) { fail Error { reason: :bad_name, path } }
    key = EntryKey { directory: directory_of(current.target, path), name }
    (best, reads) = @catalog.best(key, context)
    total_reads += reads
    current = best else fail Error { reason: :missing, path }
  }

  (current, total_reads)
}

// Where an exact path ends, whether or not there's a variant there.
data Place { key: EntryKey, label: Label }

fn Volume.locate(self, path: Str) -> Place {
  from path

  var place: Place? = none
  for step in Steps(path) {
    (name, label) = parse_exact_step(step, path)
    directory = if place is some(parent) {
      directory_of(@existing(parent, path), path)
    } else {
      root
    }

    place = Place { key: EntryKey { directory, name }, label }
  }

  place else fail Error { reason: :bad_name, path }
}

fn Volume.locate_vacant(self, path: Str) -> Place {
  from path

  // Only equal labels can tie, as src/proved.stet shows.
  place = @locate(path)
  if @catalog.get(place.key, place.label) is not none { fail Error { reason: :tie, path } }
  place
}

fn Volume.existing(self, place: Place, path: Str) -> Target {
  @catalog.get(place.key, place.label) else fail Error { reason: :missing, path }
}

fn Volume.make_room(edit self, size: Int, path: Str) {
  if size > @free_bytes() { fail Error { reason: :full, path } }
  if size > @catalog.disk.gap_size() { @catalog.compact() }
}

fn Volume.store_file(edit self, place: Place, contents: [u8]) {
  extent = @catalog.disk.store(contents)
  @catalog.set(place.key, place.label, :file(extent))
}

fn directory_of(target: Target, path: Str) -> DirectoryId {
  :directory(id) = target else fail Error { reason: :not_a_directory, path }
  id
}

fn kind_of(target: Target) -> Kind {
  if target is :file(_) { :file } else { :directory }
}

fn describe(key: EntryKey, found: Variant) -> Listed {
  Listed {
    name: key.name.utf8() else panic("names are checked before they reach the catalog"),
    label: found.label,
    kind: kind_of(found.target),
    size: if found.target is :file(extent) { extent.size } else { 0 },
  }
}
