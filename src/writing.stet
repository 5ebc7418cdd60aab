// Follows a writer's exact path, and makes room for a change.

part of variantfs

spec fn Volume.is_empty_file(self, place: Place) -> Bool {
  @nodes().has(Node { key: place.key, label: place.label, content: :file([]) })
}

proof fn Volume.place_is_free(self, place: Place) {
  claim @is_taken(place) != changes.holds(@catalog, place, none)
  claim if @is_empty_file(place) { changes.holds(@catalog, place, :file(changes.no_bytes)) }
}

// Whether a variant could be stored there.
spec fn Volume.can_hold(self, place: Place) -> Bool {
  is_utf8(place.key.name)
    and is_allowed_name(place.key.name)
    and place.key.directory <= @last_directory
}

// Returns where an exact path ends.
fn Volume.locate(self, path: Str) -> Place {
  from path
  spec steps = steps_of(path)
  claim if succeeds {
    place_at(@nodes(), steps) == result and @can_hold(result)
  } else {
    place_at(@nodes(), steps) is none
  }

  var place: Place? = none
  spec var done = 0
  for step in Steps(path) {
    invariant 0 <= done <= steps.size, _rest.remaining() == steps[done..]
    invariant place == place_at(@nodes(), steps[..done])
    invariant if place is some(parent) { @can_hold(parent) } else { done == 0 }

    prove steps[..done + 1].last() == step.bytes, steps[..done + 1][..done] == steps[..done]
    proof model.bad_start_has_no_place(@nodes(), steps, done + 1)
    (name, label) = parse_exact_step(step, path)
    directory = if place is some(parent) {
      directory_of(@existing(parent, path), path)
    } else {
      root
    }

    place = Place { key: EntryKey { directory, name }, label }
    spec done += 1
  }

  place else fail Error { reason: :bad_name, path }
}

inline fn Volume.locate_vacant(self, path: Str) -> Place {
  from path

  // Only equal labels can tie, as src/ranking.stet shows.
  place = @locate(path)
  if @get(place) is not none { fail Error { reason: :tie, path } }
  place
}

inline fn Volume.existing(self, place: Place, path: Str) -> Target {
  @get(place) else fail Error { reason: :missing, path }
}

fn Volume.get(self, place: Place) -> Target? {
  spec area = @catalog.disk.file_area()
  claim if result is some(target) {
    content_at(@nodes(), place) == model.content_of(target, area)
      and if target is :file(extent) { extent.is_in(area) }
  } else {
    not @is_taken(place)
  }

  claim changes.holds(@catalog, place, result)
  claim if result is some(:directory(id)) { id <= @last_directory }

  proof no_volume_has_a_tie(self)
  found = @catalog.get(place.key, place.label)

  found
}

// Returns what was at this place, if the last change removed it.
fn Volume.removed_from(self, place: Place) -> Target? {
  removal = try @last_removal
  if removal.key() == place.key and removal.label == place.label { removal.target } else { none }
}

// Widens the gap, if it has to, for one more variant of this name with contents of this size.
fn Volume.make_room(edit self, key: EntryKey, contents_size: Size, path: Str) {
  claim @nodes() == (old self).nodes(), @last_directory == old @last_directory
  claim @capacity() == (old self).capacity()
  claim if succeeds {
    @catalog.growth_for(key) + contents_size <= @catalog.disk.gap_size()
  }

  claim if fails problem {
    problem.reason == :full and identical(self, old self) and @room_for(key) < contents_size
  }

  var size = @catalog.bytes_to_add(key) + contents_size
  if size > @free_bytes() and @catalog.can_spill(key) { size = contents_size }
  if size > @free_bytes() { fail Error { reason: :full, path } }
  @last_removal = none
  if size > @catalog.disk.gap_size() { @catalog.compact() }
}

fn Volume.store_file(edit self, place: Place, contents: [u8]) {
  proved require @can_hold(place)
  proved require if @is_taken(place) {
    @is_empty_file(place) and contents.size <= @catalog.disk.gap_size()
  } else {
    @catalog.growth_for(place.key) + contents.size <= @catalog.disk.gap_size()
  }

  claim is_change((old self).nodes(), @nodes(), place.key, place.label, :file(contents))
  claim @capacity() == (old self).capacity()

  proof @place_is_free(place)
  @last_removal = none
  changes.store_file(edit @catalog, place, contents)
  proof model.change_keeps_rules(
    (old self).nodes(),
    @catalog.nodes(),
    place.key,
    place.label,
    :file(contents),
    @last_directory,
    @last_directory,
  )
}

fn Volume.restore_file(edit self, place: Place, hole: Extent, contents: [u8]) {
  proved require @can_hold(place), not @is_taken(place)
  proved require @removed_from(place) == :file(hole), contents.size <= hole.size
  claim is_change((old self).nodes(), @nodes(), place.key, place.label, :file(contents))
  claim @capacity() == (old self).capacity()

  @last_removal = none
  changes.restore_file(edit @catalog, place, hole, contents)
  proof model.change_keeps_rules(
    (old self).nodes(),
    @catalog.nodes(),
    place.key,
    place.label,
    :file(contents),
    @last_directory,
    @last_directory,
  )
}

fn Volume.overwrite_file(edit self, place: Place, extent: Extent, contents: [u8]) {
  proved require @can_hold(place),
    changes.holds(@catalog, place, :file(extent)),
    contents.size <= extent.size
  claim is_change((old self).nodes(), @nodes(), place.key, place.label, :file(contents))
  claim @capacity() == (old self).capacity()
  claim @free_bytes() >= (old self).free_bytes() + extent.size - contents.size

  @last_removal = none
  changes.overwrite_file(edit @catalog, place, extent, contents)
}
