// Follows a reader's path, and lists a directory.

part of variantfs

// Returns the variant that a reader's path leads to, and how many directory blocks were read.
fn Volume.resolve(self, context: Context, path: Str) -> (Variant, Int) {
  spec steps = steps_of(path)
  claim if succeeds {
    @leads_to(@outcome(context, path), result.0) and accepts(context, result.0.label)
  }

  claim if fails problem { @outcome(context, path) == :refused(problem.reason) }
  claim if succeeds and every name in steps { model.fits_in_a_block(@nodes(), name) } {
    result.1 == steps.size
  }

  var current = Variant { label: Label.neutral(), target: :directory(root) }, total_reads = 0
  spec var done = 0
  for name in Steps(path) {
    invariant 0 <= done <= steps.size, _rest.remaining() == steps[done..]
    invariant @leads_to(follow(@nodes(), context, steps[..done]), current),
      accepts(context, current.label)

    proof model.refusal_is_final(@nodes(), context, steps, done + 1)
    (found, reads) = @step(context, current, name, path)
    current = found
    total_reads = total_reads.checked_add(reads) else too_many_reads()
    spec done += 1
  }

  (current, total_reads)
}

// A step reads at most 2^20 blocks, so this would take a path of several terabytes.
fn too_many_reads() -> never { panic("the count of directory reads overflowed") }

spec fn Volume.leads_to(self, outcome: Outcome, found: Variant) -> Bool {
  area = @catalog.disk.file_area()
  outcome == :found(found.label, model.content_of(found.target, area))
    and if found.target is :file(extent) { extent.is_in(area) }
}

fn Volume.step(self, context: Context, current: Variant, name: Str, path: Str) -> (Variant, Int) {
  spec content = model.content_of(current.target, @catalog.disk.file_area())
  spec outcome = step_from(@nodes(), context, :found(current.label, content), name)
  claim if succeeds {
    @leads_to(outcome, result.0) and accepts(context, result.0.label)
  }

  claim if fails problem { outcome == :refused(problem.reason) }
  claim if succeeds and model.fits_in_a_block(@nodes(), name) { result.1 == 1 }

  if not is_name(name) { fail Error { reason: :bad_name, path } }
  key = EntryKey { directory: directory_of(current.target, path), name }
  (best, reads) = @catalog.best(key, context)
  proof model.best_item_is_best_node(
    @catalog.items(),
    @catalog.disk.file_area(),
    context,
    key,
    best,
  )
  prove @nodes().count(node => node.key == key) == @catalog.items().count(item => item.key == key)
  (best else fail Error { reason: :missing, path }, reads)
}

fn Volume.list_directory(self, context: Context, directory: DirectoryId) -> List<Listed> {
  claim is_listing(@nodes(), context, directory, result)

  names = @catalog.names(directory)
  var lines = List<Listed>()
  for i, named in names {
    invariant every line in lines {
      i > 0
        and line.name.bytes <= names[i - 1].key.name
        and model.opened_in(@nodes(), context, directory, line.name) is :found(label, content)
        and line.describes(label, content)
    }

    invariant every j in 0..i {
      if model.opened_in(@nodes(), context, directory, names[j].key.name) is :found(_, _) {
        any line in lines { line.name == names[j].key.name }
      }
    }

    if @line_for(context, named) is some(line) { lines.push(line) }
  }

  prove every name: Text {
    if model.opened_in(@nodes(), context, directory, name) is :found(_, _) {
      any named in names { named.key.name == name }
    }
  }

  lines
}

fn Volume.line_for(self, context: Context, named: Named) -> Listed? {
  proved require named.variants.size > 0,
    items.has_variants(@catalog.items(), named.key, named.variants)
  claim match model.opened_in(@nodes(), context, named.key.directory, named.key.name) {
    :found(label, content) =>
      result is some(line) and line.name == named.key.name and line.describes(label, content)
    :refused(_) => result is none
  }

  best = named.choice(context).map(position => named.variants[position])
  spec area = @catalog.disk.file_area()
  proof model.best_item_is_best_node(@catalog.items(), area, context, named.key, best)
  describe(named.key, try best)
}

fn directory_of(target: Target, path: Str) -> DirectoryId {
  :directory(id) = target else fail Error { reason: :not_a_directory, path }
  id
}

fn kind_of(target: Target) -> Kind {
  if target is :file(_) { :file } else { :directory }
}

fn describe(key: EntryKey, found: Variant) -> Listed {
  Listed {
    name: key.name.utf8() else panic("names are checked before they reach the catalog"),
    label: found.label,
    kind: kind_of(found.target),
    size: if found.target is :file(extent) { extent.size } else { 0 },
  }
}
