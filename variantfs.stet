// A file system in which one name holds variants for different languages, scripts and screens.
//
// A reader gives a Context and a plain path, such as "help/card.png", and gets the best variant at
// each step. A writer gives an exact path, such as "help;fr/card.png;*@128x64", in which a name
// with no label means the variant `*`. A call that fails changes nothing.

pub module

must only panic explicitly

import ./src/block { EntryKey }
import ./src/catalog { Catalog, Named }
import ./src/changes
import ./src/context
import ./src/disk { Extent, block_size }
import ./src/error
import ./src/image
import ./src/items
import ./src/label
import ./src/model { Content, Node, Outcome, content_at, follow, is_change, place_at, step_from }
import ./src/path { Place, Steps, is_allowed_name, is_name, parse_exact_step, steps_of }
import ./src/ranking { accepts }
import ./src/trim
import ./src/variant { DirectoryId, Target, Variant, root }

pub type Label = label.Label
pub type BadLabel = label.BadLabel
pub type Pixels = label.Pixels
pub type Context = context.Context
pub type Capacity = disk.Capacity
pub type Error = error.Error
pub type Reason = error.Reason
pub type TooSmall = error.TooSmall
pub type BadImage = image.BadImage

pub type Volume { catalog: Catalog, last_directory: DirectoryId = root }
  claim @catalog.is_sound()
  claim model.has_allowed_names(@catalog.nodes()), model.is_tree(@catalog.nodes(), @last_directory)

// Every variant on the volume, with its contents.
internal spec fn Volume.nodes(self) -> [Node] { @catalog.nodes() }

pub proof fn no_volume_has_a_tie(volume: Volume) {
  claim model.has_no_ties(volume.nodes())

  model.nodes_have_no_ties(volume.catalog.items(), volume.catalog.disk.file_area())
}

// Where a path leads by the rules in src/model.stet.
internal spec fn Volume.outcome(self, context: Context, path: [u8]) -> Outcome {
  follow(@nodes(), context, steps_of(path))
}

pub type Kind = file | directory

// What a path led to. The contents are borrowed from the volume, and a directory's are empty.
pub data Opened { label: Label, kind: Kind, contents: [u8], directory_reads: Int }

// A line of a listing. A directory's size is 0.
pub data Listed { name: Text, label: Label, kind: Kind, size: Size }

// Makes an empty volume of this many bytes.
pub fn Volume.new(capacity: Capacity) -> Volume {
  claim result.nodes().size == 0

  Volume { catalog: Catalog.new(capacity) }
}

// Turns what `to_image` returned back into a volume, after checking all of it.
pub fn Volume.mount(take bytes: List<u8>) -> Volume fails BadImage {
  claim never panics

  (catalog, last_directory) = image.mount(bytes)
  Volume { catalog, last_directory }
}

// Returns the whole disk, for saving or shipping. Its size is the volume's capacity.
pub fn Volume.to_image(self) -> List<u8> {
  claim never panics
  claim result.size == @capacity()

  image.of_disk(@catalog.disk)
}

pub fn Volume.capacity(self) -> Size { @catalog.disk.capacity() }

// A new variant takes the size of its contents, and sometimes a directory block of 4,096 bytes.
pub fn Volume.free_bytes(self) -> Size { @catalog.disk.free_bytes() }

// Follows a path, taking the context's best variant at each step.
pub fn Volume.open(self, context: Context, path: Str) -> Opened fails Error {
  from self
  claim never panics except [too_many_reads]
  claim if succeeds { accepts(context, result.label) }
  claim match @outcome(context, path) {
    :found(label, :file(bytes)) =>
      succeeds and result.label == label and result.kind == :file and result.contents == bytes
    :found(label, :directory(_)) =>
      succeeds and result.label == label and result.kind == :directory and result.contents.size == 0
    :refused(reason) => fails problem and problem.reason == reason
  }

  (found, directory_reads) = @resolve(context, path)
  contents: [u8] = if found.target is :file(extent) { @catalog.disk.contents(extent) } else { [] }
  Opened { label: found.label, kind: kind_of(found.target), contents, directory_reads }
}

// Returns the contents of the file that `open` finds.
pub fn Volume.read(self, context: Context, path: Str) -> [u8] fails Error {
  from self
  claim never panics except [too_many_reads]
  claim match @outcome(context, path) {
    :found(_, :file(bytes)) => succeeds and result == bytes
    :found(_, :directory(_)) => fails problem and problem.reason == :is_a_directory
    :refused(reason) => fails problem and problem.reason == reason
  }

  opened = @open(context, path)
  if opened.kind is :directory { fail Error { reason: :is_a_directory, path } }
  opened.contents
}

// Returns the names in a directory that this context can open, each with the variant that it gets.
pub fn Volume.list(self, context: Context, path: Str) -> List<Listed> fails Error {
  claim never panics except [too_many_reads]
  claim match @outcome(context, path) {
    :found(_, :file(_)) => fails problem and problem.reason == :not_a_directory
    :found(_, :directory(id)) => succeeds and is_listing(@nodes(), context, id, result)
    :refused(reason) => fails problem and problem.reason == reason
  }

  (found, _) = @resolve(context, path)
  @list_directory(context, directory_of(found.target, path))
}

// The lines are in order. Each describes what opens by its name, and no other name opens.
spec fn is_listing(
  nodes: [Node],
  context: Context,
  directory: DirectoryId,
  lines: [Listed],
) -> Bool {
  (every i in 1..lines.size { lines[i - 1].name < lines[i].name })
    and (every line in lines {
      model.opened_in(nodes, context, directory, line.name) is :found(label, content)
        and line.describes(label, content)
    })
    and every name: Text {
      if model.opened_in(nodes, context, directory, name) is :found(_, _) {
        any line in lines { line.name == name }
      }
    }
}

spec fn Listed.describes(self, label: Label, content: Content) -> Bool {
  @label == label and match content {
    :file(bytes) => @kind == :file and @size == bytes.size
    :directory(_) => @kind == :directory and @size == 0
  }
}

// Returns every variant of every name in the directory at an exact path.
pub fn Volume.list_variants(self, path: Str) -> List<Listed> fails Error {
  claim never panics

  directory = if Steps(path).first() is none {
    root
  } else {
    directory_of(@existing(@locate(path), path), path)
  }

  @catalog.names(directory).flat_map(named => named.variants.map(one => describe(named.key, one)))
}

spec fn Volume.is_taken(self, place: Place) -> Bool { content_at(@nodes(), place) is not none }

// Adds a file at an exact path, whose directories have to exist.
pub fn Volume.add_file(edit self, path: Str, contents: [u8]) fails Error {
  spec was = old self
  claim never panics
  claim if fails { identical(self, was) }
  claim match place_at(was.nodes(), steps_of(path)) {
    none => fails
    some(place) if was.is_taken(place) => fails problem and problem.reason == :tie
    some(place) => if succeeds {
      is_change(was.nodes(), @nodes(), place.key, place.label, :file(contents))
    } else {
      fails problem and problem.reason == :full and was.free_bytes() < contents.size + block_size
    }
  }

  place = @locate_vacant(path)
  @make_room(place.key, contents.size, path)
  @store_file(place, contents)
}

// Adds an empty directory at an exact path.
pub fn Volume.add_directory(edit self, path: Str) fails Error {
  spec was = old self
  claim never panics
  claim if fails { identical(self, was) }
  claim match place_at(was.nodes(), steps_of(path)) {
    none => fails
    some(place) if was.is_taken(place) => fails problem and problem.reason == :tie
    some(place) => if succeeds {
      is_change(was.nodes(), @nodes(), place.key, place.label, :directory(@last_directory))
        and every node in @nodes() { node.key.directory != @last_directory }
    } else {
      was.last_directory == u32.max_value() or was.free_bytes() < block_size
    }
  }

  place = @locate_vacant(path)
  id = @last_directory.checked_add(1) else fail Error { reason: :out_of_ids, path }
  @make_room(place.key, 0, path)
  proof @place_is_free(place)
  changes.store_directory(edit @catalog, place, id)
  @last_directory = id
  proof model.change_keeps_rules(
    was.nodes(),
    @catalog.nodes(),
    place.key,
    place.label,
    :directory(id),
    was.last_directory,
    id,
  )
}

// Gives new contents to the file at an exact path. It only needs room for what the file grows by.
pub fn Volume.replace_file(edit self, path: Str, contents: [u8]) fails Error {
  spec was = old self
  claim never panics
  claim if fails { identical(self, was) }
  claim if place_at(was.nodes(), steps_of(path)) is some(place)
      and content_at(was.nodes(), place) is some(:file(bytes))
      and contents.size <= was.free_bytes() + bytes.size {
    succeeds and is_change(was.nodes(), @nodes(), place.key, place.label, :file(contents))
  } else {
    fails
  }

  place = @locate(path)
  :file(old_extent) = @existing(place, path) else fail Error { reason: :is_a_directory, path }
  if contents.size > @free_bytes() + old_extent.size { fail Error { reason: :full, path } }
  if contents.size <= old_extent.size { return @overwrite_file(place, old_extent, contents) }

  // The file is emptied first, so that compacting doesn't take its freed bytes for a live file.
  @overwrite_file(place, old_extent, [])
  if contents.size > @catalog.disk.gap_size() { @catalog.compact() }
  @store_file(place, contents)
}

// Removes the file or empty directory at an exact path. The name's other variants stay.
pub fn Volume.remove(edit self, path: Str) fails Error {
  spec was = old self
  claim never panics
  claim if fails { identical(self, was) }
  claim if place_at(was.nodes(), steps_of(path)) is some(place)
      and content_at(was.nodes(), place) is some(content)
      and every node in was.nodes() { content != :directory(node.key.directory) } {
    succeeds and is_change(was.nodes(), @nodes(), place.key, place.label, none)
  } else {
    fails
  }

  place = @locate(path)
  target = @existing(place, path)
  if target is :directory(id) and not @is_empty_directory(id) {
    fail Error { reason: :not_empty, path }
  }

  changes.remove(edit @catalog, place, target)
  proof model.change_keeps_rules(
    was.nodes(),
    @catalog.nodes(),
    place.key,
    place.label,
    none,
    @last_directory,
    @last_directory,
  )
}

// Returns a copy with only the variants that some context of the fleet gets. It has no free space
// until it's resized.
pub fn Volume.trimmed(self, fleet: [Context]) -> Volume {
  claim never panics
  claim result.free_bytes() == 0, result.capacity() <= @capacity() - @free_bytes()
  claim every node in result.nodes() { @nodes().has(node) }
  claim every context in fleet { model.reads_the_same(@nodes(), result.nodes(), context) }

  proof model.tree_of_items(@catalog.items(), @catalog.disk.file_area(), @last_directory)
  Volume { catalog: trim.trimmed(@catalog, fleet), last_directory: @last_directory }
}

pub fn Volume.resize(edit self, capacity: Capacity) fails TooSmall {
  claim never panics
  claim if fails { identical(self, old self) }
  claim @nodes() == (old self).nodes()
  claim fails == (capacity < (old self).capacity() - (old self).free_bytes())
  claim if succeeds { @capacity() == capacity }

  needed = @catalog.disk.used_bytes()
  if capacity < needed { fail TooSmall { needed } }
  if @capacity() - capacity > @catalog.disk.gap_size() { @catalog.compact() }
  @catalog.disk.resize(capacity)
}

// Returns the variant that a reader's path leads to, and how many directory blocks were read.
fn Volume.resolve(self, context: Context, path: Str) -> (Variant, Int) {
  spec steps = steps_of(path)
  claim if succeeds {
    @leads_to(@outcome(context, path), result.0) and accepts(context, result.0.label)
  }

  claim if fails problem { @outcome(context, path) == :refused(problem.reason) }

  var current = Variant { label: Label.neutral(), target: :directory(root) }, total_reads = 0
  spec var done = 0
  for name in Steps(path) {
    invariant 0 <= done <= steps.size, _rest.remaining() == steps[done..]
    invariant @leads_to(follow(@nodes(), context, steps[..done]), current),
      accepts(context, current.label)

    prove done < steps.size and steps[done] == name
    prove follow(@nodes(), context, steps[..done + 1])
      == step_from(@nodes(), context, follow(@nodes(), context, steps[..done]), name)
    proof model.refusal_is_final(@nodes(), context, steps, done + 1)
    (found, reads) = @step(context, current, name, path)
    current = found
    total_reads = total_reads.checked_add(reads) else too_many_reads()
    spec done += 1
  }

  (current, total_reads)
}

// A step reads at most 2^20 blocks, so this would take a path of several terabytes.
fn too_many_reads() -> never { panic("the count of directory reads overflowed") }

spec fn Volume.leads_to(self, outcome: Outcome, found: Variant) -> Bool {
  area = @catalog.disk.file_area()
  outcome == :found(found.label, model.content_of(found.target, area))
    and if found.target is :file(extent) { extent.is_in(area) }
}

fn Volume.step(self, context: Context, current: Variant, name: Str, path: Str) -> (Variant, Int) {
  spec content = model.content_of(current.target, @catalog.disk.file_area())
  spec outcome = step_from(@nodes(), context, :found(current.label, content), name)
  claim if succeeds {
    @leads_to(outcome, result.0) and accepts(context, result.0.label)
  }

  claim if fails problem { outcome == :refused(problem.reason) }

  if not is_name(name) { fail Error { reason: :bad_name, path } }
  key = EntryKey { directory: directory_of(current.target, path), name }
  (best, reads) = @catalog.best(key, context)
  proof model.best_item_is_best_node(
    @catalog.items(),
    @catalog.disk.file_area(),
    context,
    key,
    best,
  )
  (best else fail Error { reason: :missing, path }, reads)
}

fn Volume.list_directory(self, context: Context, directory: DirectoryId) -> List<Listed> {
  claim is_listing(@nodes(), context, directory, result)

  names = @catalog.names(directory)
  var lines = List<Listed>()
  for i, named in names {
    invariant every j in 1..lines.size { lines[j - 1].name < lines[j].name }
    invariant every line in lines {
      i > 0
        and line.name.bytes <= names[i - 1].key.name
        and model.opened_in(@nodes(), context, directory, line.name) is :found(label, content)
        and line.describes(label, content)
    }

    invariant every j in 0..i {
      if model.opened_in(@nodes(), context, directory, names[j].key.name) is :found(_, _) {
        any line in lines { line.name == names[j].key.name }
      }
    }

    if @line_for(context, named) is some(line) { lines.push(line) }
  }

  prove every name: Text {
    if model.opened_in(@nodes(), context, directory, name) is :found(_, _) {
      any named in names { named.key.name == name }
    }
  }

  lines
}

fn Volume.line_for(self, context: Context, named: Named) -> Listed? {
  proved require named.variants.size > 0,
    items.has_variants(@catalog.items(), named.key, named.variants)
  claim match model.opened_in(@nodes(), context, named.key.directory, named.key.name) {
    :found(label, content) =>
      result is some(line) and line.name == named.key.name and line.describes(label, content)
    :refused(_) => result is none
  }

  best = named.choice(context).map(position => named.variants[position])
  spec area = @catalog.disk.file_area()
  prove @nodes().has(model.node_of(items.Item { key: named.key, variant: named.variants[0] }, area))
  proof model.best_item_is_best_node(@catalog.items(), area, context, named.key, best)
  describe(named.key, try best)
}

spec fn Volume.is_empty_file(self, place: Place) -> Bool {
  @nodes().has(Node { key: place.key, label: place.label, content: :file([]) })
}

proof fn Volume.place_is_free(self, place: Place) {
  claim @is_taken(place) != changes.holds(@catalog, place, none)
  claim if @is_empty_file(place) { changes.holds(@catalog, place, :file(changes.no_bytes)) }

  prove every item in @catalog.items() {
    @nodes().has(model.node_of(item, @catalog.disk.file_area()))
  }
}

// Whether a variant could be stored there.
spec fn Volume.can_hold(self, place: Place) -> Bool {
  is_utf8(place.key.name)
    and is_allowed_name(place.key.name)
    and place.key.directory <= @last_directory
}

fn Volume.locate(self, path: Str) -> Place {
  from path
  spec steps = steps_of(path)
  claim if succeeds {
    place_at(@nodes(), steps) == result and @can_hold(result)
  } else {
    place_at(@nodes(), steps) is none
  }

  var place: Place? = none
  spec var done = 0
  for step in Steps(path) {
    invariant 0 <= done <= steps.size, _rest.remaining() == steps[done..]
    invariant place == place_at(@nodes(), steps[..done])
    invariant if place is some(parent) { @can_hold(parent) } else { done == 0 }

    prove done < steps.size and steps[done] == step
    prove steps[..done + 1].last() == step.bytes, steps[..done + 1][..done] == steps[..done]
    proof model.bad_start_has_no_place(@nodes(), steps, done + 1)
    (name, label) = parse_exact_step(step, path)
    directory = if place is some(parent) {
      directory_of(@existing(parent, path), path)
    } else {
      root
    }

    place = Place { key: EntryKey { directory, name }, label }
    spec done += 1
  }

  place else fail Error { reason: :bad_name, path }
}

fn Volume.is_empty_directory(self, id: DirectoryId) -> Bool {
  claim result == every node in @nodes() { node.key.directory != id }

  names = @catalog.names(id)
  prove every item in @catalog.items() {
    @nodes().has(model.node_of(item, @catalog.disk.file_area()))
  }

  prove if names.first() is some(named) {
    @catalog.items().has(items.Item { key: named.key, variant: named.variants[0] })
  }

  names.is_empty()
}

inline fn Volume.locate_vacant(self, path: Str) -> Place {
  from path

  // Only equal labels can tie, as src/ranking.stet shows.
  place = @locate(path)
  if @get(place) is not none { fail Error { reason: :tie, path } }
  place
}

inline fn Volume.existing(self, place: Place, path: Str) -> Target {
  @get(place) else fail Error { reason: :missing, path }
}

fn Volume.get(self, place: Place) -> Target? {
  spec area = @catalog.disk.file_area()
  claim if result is some(target) {
    content_at(@nodes(), place) == model.content_of(target, area)
      and if target is :file(extent) { extent.is_in(area) }
  } else {
    not @is_taken(place)
  }

  claim changes.holds(@catalog, place, result)
  claim if result is some(:directory(id)) { id <= @last_directory }

  proof no_volume_has_a_tie(self)
  found = @catalog.get(place.key, place.label)
  prove every item in @catalog.items() {
    @nodes().has(model.node_of(item, @catalog.disk.file_area()))
  }

  found
}

// Widens the gap, if it has to, for one more variant of this name with contents of this size.
fn Volume.make_room(edit self, key: EntryKey, contents_size: Size, path: Str) {
  claim @nodes() == (old self).nodes(), @last_directory == old @last_directory
  claim if succeeds {
    @catalog.growth_for(key) + contents_size <= @catalog.disk.gap_size()
  }

  claim if fails problem {
    problem.reason == :full
      and identical(self, old self)
      and @free_bytes() < contents_size + block_size
  }

  size = @catalog.bytes_to_add(key) + contents_size
  if size > @free_bytes() { fail Error { reason: :full, path } }
  if size > @catalog.disk.gap_size() { @catalog.compact() }
}

fn Volume.store_file(edit self, place: Place, contents: [u8]) {
  proved require @can_hold(place)
  proved require if @is_taken(place) {
    @is_empty_file(place) and contents.size <= @catalog.disk.gap_size()
  } else {
    @catalog.growth_for(place.key) + contents.size <= @catalog.disk.gap_size()
  }

  claim is_change((old self).nodes(), @nodes(), place.key, place.label, :file(contents))

  proof @place_is_free(place)
  changes.store_file(edit @catalog, place, contents)
  proof model.change_keeps_rules(
    (old self).nodes(),
    @catalog.nodes(),
    place.key,
    place.label,
    :file(contents),
    @last_directory,
    @last_directory,
  )
}

fn Volume.overwrite_file(edit self, place: Place, extent: Extent, contents: [u8]) {
  proved require @can_hold(place),
    changes.holds(@catalog, place, :file(extent)),
    contents.size <= extent.size
  claim is_change((old self).nodes(), @nodes(), place.key, place.label, :file(contents))
  claim @free_bytes() >= (old self).free_bytes() + extent.size - contents.size

  changes.overwrite_file(edit @catalog, place, extent, contents)
  proof model.change_keeps_rules(
    (old self).nodes(),
    @catalog.nodes(),
    place.key,
    place.label,
    :file(contents),
    @last_directory,
    @last_directory,
  )
}

fn directory_of(target: Target, path: Str) -> DirectoryId {
  :directory(id) = target else fail Error { reason: :not_a_directory, path }
  id
}

fn kind_of(target: Target) -> Kind {
  if target is :file(_) { :file } else { :directory }
}

fn describe(key: EntryKey, found: Variant) -> Listed {
  Listed {
    name: key.name.utf8() else panic("names are checked before they reach the catalog"),
    label: found.label,
    kind: kind_of(found.target),
    size: if found.target is :file(extent) { extent.size } else { 0 },
  }
}
