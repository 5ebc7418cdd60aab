// Follows a writer's exact path, makes room for a change, and stores it.

part of variantfs

spec fn Volume.is_empty_file(self, place: Place) -> Bool {
  @nodes().has(Node { key: place.key, label: place.label, content: :file([]) })
}

proof fn Volume.place_is_free(self, place: Place) {
  claim @is_taken(place) != changes.holds(@catalog, place, none)
  claim if @is_empty_file(place) { changes.holds(@catalog, place, :file(changes.no_bytes)) }
}

// Whether a variant could be stored there.
spec fn Volume.can_hold(self, place: Place) -> Bool {
  is_utf8(place.key.name)
    and is_allowed_name(place.key.name)
    and place.key.directory <= @last_directory
}

// Returns where an exact path ends.
fn Volume.locate(self, path: Str) -> Place {
  from path
  spec steps = steps_of(path)
  claim if succeeds {
    place_at(@nodes(), steps) == result and @can_hold(result)
  } else {
    place_at(@nodes(), steps) is none
  }

  var place: Place? = none
  spec var done = 0
  for step in Steps(path) {
    invariant 0 <= done <= steps.size, _rest.remaining() == steps[done..]
    invariant place == place_at(@nodes(), steps[..done])
    invariant if place is some(parent) { @can_hold(parent) } else { done == 0 }

    prove steps[..done + 1].last() == step.bytes, steps[..done + 1][..done] == steps[..done]
    proof model.bad_start_has_no_place(@nodes(), steps, done + 1)
    (name, label) = parse_exact_step(step, path)
    directory = if place is some(parent) {
      directory_of(@existing(parent, path), path)
    } else {
      root
    }

    place = Place { key: EntryKey { directory, name }, label }
    spec done += 1
  }

  place else fail Error { reason: :bad_name, path }
}

inline fn Volume.locate_vacant(self, path: Str) -> Place {
  from path

  // Only equal labels can tie, as src/ranking.stet shows.
  place = @locate(path)
  if @get(place) is not none { fail Error { reason: :tie, path } }
  place
}

inline fn Volume.existing(self, place: Place, path: Str) -> Target {
  @get(place) else fail Error { reason: :missing, path }
}

fn Volume.get(self, place: Place) -> Target? {
  spec area = @catalog.disk.file_area()
  claim if result is some(target) {
    content_at(@nodes(), place) == model.content_of(target, area)
      and if target is :file(extent) { extent.is_in(area) }
  } else {
    not @is_taken(place)
  }

  claim changes.holds(@catalog, place, result)
  claim if result is some(:directory(id)) { id <= @last_directory }

  proof no_volume_has_a_tie(self)
  found = @catalog.get(place.key, place.label)

  found
}

// Returns the hole that a new variant goes back into, if adding it undoes the last change.
fn Volume.hole_for(self, place: Place, kind: Kind, size: Size) -> Extent? {
  removal = try @last_removal
  is_same = removal.key() == place.key and removal.label == place.label and removal.kind == kind
  if is_same and size <= removal.hole.size { removal.hole } else { none }
}

// Makes room for a new variant with contents of this size, and returns where those go.
fn Volume.make_room(edit self, place: Place, kind: Kind, size: Size, path: Str) -> Site {
  claim @nodes() == (old self).nodes(), @last_directory == old @last_directory
  claim @capacity() == (old self).capacity()
  claim if succeeds { changes.has_room_for(@catalog, place.key, size, result) }
  claim if fails problem {
    problem.reason == :full and identical(self, old self) and @room_for(place.key) < size
  }

  if @hole_for(place, kind, size) is some(hole) { return :hole(hole) }

  // Any block that's counted here is then in the gap, so `Catalog.set` makes the same choice.
  needed = size + @catalog.bytes_to_add(place.key, spare: @free_bytes() - size)
  if needed > @free_bytes() { fail Error { reason: :full, path } }
  @widen_gap(needed)
  :gap
}

// Compacts the volume if its gap is smaller than this. It's part of a change, so the last removal
// is forgotten even if nothing moves.
inline fn Volume.widen_gap(edit self, size: Int) {
  @last_removal = none
  if size > @catalog.disk.gap_size() { @catalog.compact() }
}

// Puts a file or a new directory at a place, once there's room for it.
fn Volume.store(edit self, place: Place, stored: Stored) {
  spec was = old self
  proved require @can_hold(place), changes.can_store(@catalog, place, stored)
  proved require if stored is :directory(id) { id > @last_directory }
  claim is_change(was.nodes(), @nodes(), place.key, place.label, stored.content())
  claim @capacity() == was.capacity()
  claim @last_directory == if stored is :directory(id) { id } else { was.last_directory }
  claim if stored is :file(contents, :over(file)) {
    @free_bytes() >= was.free_bytes() + file.size - contents.size
  }

  @last_removal = none
  changes.store(edit @catalog, place, stored)
  if stored is :directory(id) { @last_directory = id }
}
