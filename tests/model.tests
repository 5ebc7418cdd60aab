// Compares a volume with a plain list of its variants, written from the rules in README.md.

import random
import variantfs { Context, Error, Reason, Volume }

data Tag {
  language: Text = "*",
  script: Text = "",
  region: Text = "",
  width: Int = 0,
  height: Int = 0,
}

data Step { name: Text, tag: Tag }

// A directory has no contents.
data Node { parent: List<Step>, step: Step, contents: Text? }

// The names are those that changes draw from, in order. The room for contents is only known if the
// volume never needs a second directory block.
type Model { names: List<Text>, contents_room: Int?, nodes: List<Node> = [] }

fn Tag.spelled(self) -> Text {
  "{@language}{@script}{@region}{if @width == 0 { "" } else { "@{@width}x{@height}" }}"
}

fn Node.steps(self) -> List<Step> { @parent + [@step] }

fn Node.path(self) -> Text {
  @steps().map(step => "{step.name};{step.tag.spelled()}").join("/")
}

fn runs_of(preferences: [Tag]) -> List<List<Tag>> {
  var runs = List<List<Tag>>()
  for i, tag in preferences {
    if i == 0 or Tag { ..preferences[i - 1], region: "" } != Tag { ..tag, region: "" } {
      runs.push([])
    }

    runs[runs.size - 1].push(tag)
  }

  runs
}

fn Model.best(self, preferences: [Tag], parent: [Step], name: Str) -> Node? {
  variants = @nodes.filter(node => node.step.name == name and node.parent == parent)
  runs = runs_of(preferences)
  for run in runs + runs_of([Tag {}]) {
    language = run[0].language
    attempts: List<List<Tag>> = if language == "*" { runs } else { [run] }
    for attempt in attempts {
      for script in [attempt[0].script, ""] {
        for tag in attempt + [Tag { ..attempt[0], region: "" }] {
          if largest_for(variants, Tag { ..tag, language, script }) is some(node) { return node }
        }
      }
    }
  }

  none
}

fn largest_for(variants: [Node], wanted: Tag) -> Node? {
  suitable = variants.filter(node => {
    tag = node.step.tag
    (tag.language, tag.script, tag.region) == (wanted.language, wanted.script, wanted.region)
      and tag.width <= wanted.width
      and tag.height <= wanted.height
  })

  suitable.max_by(node => (node.step.tag.width * node.step.tag.height, node.step.tag.width))
}

// Walks everything that a caller can reach, and returns the exact paths of what they get.
fn Model.expect_same_view(
  self,
  volume: Volume,
  preferences: [Tag],
  parent: [Step] = [],
) -> List<Text> {
  context = context_of(preferences)
  var reached = List<Text>(), listing = List<Text>()
  for name in @names {
    path = "{parent.map(step => step.name).join("/")}/{name}"
    node = @best(preferences, parent, name) else {
      expect volume.open(context, path) fails Error { reason: :missing, .. }
      continue
    }

    expect "{volume.open(context, path).label}" == node.step.tag.spelled()
    listing.push("{name};{node.step.tag.spelled()}")
    reached.push(node.path())
    if node.contents is some(contents) {
      expect volume.read(context, path) == contents
    } else {
      reached.append(@expect_same_view(volume, preferences, node.steps()))
    }
  }

  listed = volume.list(context, parent.map(step => step.name).join("/"))
  expect listed.map(line => "{line.name};{line.label}") == listing
  reached
}

fn context_of(preferences: [Tag]) -> Context {
  Context.parse(preferences.map(tag => tag.spelled()).join(","))
}

fn random_region(edit rng: random.Rng) -> Text { ["", "", "", "-150", "-BA", "-RS"][rng.below(6)] }

fn random_tag(edit rng: random.Rng) -> Tag {
  (width, height) = [(0, 0), (0, 0), (0, 0), (2, 3), (3, 2), (4, 1), (4, 4)][rng.below(7)]
  Tag {
    language: ["*", "sr", "uz"][rng.below(3)],
    script: ["", "", "-Latn", "-Cyrl"][rng.below(4)],
    region: random_region(edit rng),
    width,
    height,
  }
}

// One to three runs, each of one to three preferences.
fn random_preferences(edit rng: random.Rng) -> List<Tag> {
  var preferences = List<Tag>()
  for _ in 0..1 + rng.below(3) {
    tag = random_tag(edit rng)
    for _ in 0..1 + rng.below(3) {
      preferences.push(Tag { ..tag, region: random_region(edit rng) })
    }
  }

  preferences
}

fn Model.random_node(self, edit rng: random.Rng) -> Node {
  directories = @nodes.filter(node => node.contents is none)
  pick = rng.below(directories.size + 2)
  Node {
    parent: if pick < directories.size { directories[pick].steps() } else { [] },
    step: Step { name: @names[rng.below(@names.size)], tag: random_tag(edit rng) },
    contents: if rng.below(5) == 0 { none } else { "{rng.below(1000)}.".repeat(rng.below(9)) },
  }
}

fn refusal(change: fn() fails Error) -> Reason? {
  change() catch error { return error.reason }
  none
}

fn Model.contents_size(self) -> Int { @nodes.sum(node => node.contents?.size else 0) }

// All that isn't free is the header, the directory blocks or the model's contents.
fn Model.block_count(self, volume: Volume) -> Int {
  blocks_size = volume.capacity() - volume.free_bytes() - 4096 - @contents_size()
  expect blocks_size % 4096 == 0
  blocks_size / 4096
}

fn Model.room_left(self, volume: Volume) -> Int {
  if @contents_room is some(room) { room - @contents_size() } else { volume.free_bytes() }
}

fn Model.add(edit self, edit volume: Volume, added: Node) {
  spare = @room_left(volume) - (added.contents?.size else 0)
  outcome = refusal(() => if added.contents is some(contents) {
    volume.add_file(added.path(), contents)
  } else {
    volume.add_directory(added.path())
  })

  if @nodes.any(node => node.parent == added.parent and node.step == added.step) {
    expect outcome == :tie
  } else if spare < 0 {
    expect outcome == :full
  } else if outcome == :full {
    // The variant may have needed a new directory block.
    expect @contents_room is none and spare < 4096
  } else {
    expect outcome is none
    @nodes.push(added)
  }
}

fn Model.remove(edit self, edit volume: Volume, position: Int) {
  outcome = refusal(() => volume.remove(@nodes[position].path()))
  steps = @nodes[position].steps()
  if @nodes.any(node => node.parent == steps) {
    expect outcome == :not_empty
  } else {
    expect outcome is none
    @nodes.remove(position)
  }
}

fn Model.replace(edit self, edit volume: Volume, position: Int, contents: Str) {
  room = @room_left(volume)
  outcome = refusal(() => volume.replace_file(@nodes[position].path(), contents))
  old_size = @nodes[position].contents?.size else {
    expect outcome == :is_a_directory
    return
  }

  if contents.size - old_size > room {
    expect outcome == :full
  } else {
    expect outcome is none
    @nodes[position].contents = contents
  }
}

fn Model.change_at_random(edit self, edit volume: Volume, edit rng: random.Rng) {
  match if @nodes.is_empty() { 2 } else { rng.below(7) } {
    0 => @remove(edit volume, rng.below(@nodes.size))
    1 => @replace(edit volume, rng.below(@nodes.size), "{rng.below(1000)}!".repeat(rng.below(12)))
    else => @add(edit volume, @random_node(edit rng))
  }
}

// The contents soon fill this volume, so that changes are refused and holes are reused.
fn small_volume(edit rng: random.Rng) -> (Volume, Model) {
  var volume = Volume.new(2 * 4096 + 400)
  var model = Model { names: ["a", "b", "c"], contents_room: 400 }
  for _ in 0..70 {
    model.change_at_random(edit volume, edit rng)
    if rng.below(20) == 0 { volume = Volume.mount(volume.to_image()) }
  }

  (volume, model)
}

test "every caller opens and lists what the model says" (seed: u64) {
  var rng = random.new(seed)
  (volume, model) = small_volume(edit rng)
  for _ in 0..6 {
    _ = model.expect_same_view(volume, random_preferences(edit rng))
  }
}

// Here the variants are close enough that every rule of the ranking gets to decide.
test "a name's variants are opened in the model's order, as the best is removed" (seed: u64) {
  var rng = random.new(seed), volume = Volume.new(2 * 4096)
  var model = Model { names: ["a"], contents_room: 0 }
  for _ in 0..80 {
    step = Step { name: "a", tag: random_tag(edit rng) }
    model.add(edit volume, Node { parent: [], step, contents: "" })
  }

  preferences = random_preferences(edit rng)
  while model.expect_same_view(volume, preferences).first() is some(path) {
    model.remove(edit volume, try model.nodes.find_where(node => node.path() == path))
  }
}

fn exact_paths(volume: Volume, directory: Str = "") -> List<Text> {
  var paths = List<Text>()
  for listed in volume.list_variants(directory) {
    path = "{directory}/{listed.name};{listed.label}"
    paths.push(path.trim_prefix("/"))
    if listed.kind is :directory { paths.append(exact_paths(volume, path)) }
  }

  paths
}

fn Model.expect_same_when_trimmed(self, volume: Volume, fleet: [List<Tag>]) {
  trimmed = volume.trimmed(fleet.map(preferences => context_of(preferences)))
  reached = fleet.flat_map(preferences => @expect_same_view(trimmed, preferences))
  expect Set.of(exact_paths(trimmed)) == Set.of(reached)
  expect exact_paths(Volume.mount(trimmed.to_image())) == exact_paths(trimmed)
}

test "trimming keeps all that the fleet reads, and nothing else" (seed: u64) {
  var rng = random.new(seed)
  (volume, model) = small_volume(edit rng)
  fleet = List.filled_by(rng.below(6), _ => random_preferences(edit rng))
  model.expect_same_when_trimmed(volume, fleet)
  model.expect_copies_left_out(volume, fleet)
}

// Returns none unless this is a copy.
fn Model.original_of(self, node: Node) -> Node? {
  if node.step.tag.region == "" or node.contents is none { return none }
  original = Node { ..node, step: Step { ..node.step, tag: Tag { ..node.step.tag, region: "" } } }
  if @nodes.has(original) { original } else { none }
}

// Keeps the original instead of each copy, apart from those that stay.
fn Model.without_copies(self, plain: [Node], staying: [Node]) -> Model {
  kept = plain.map(node => if staying.has(node) { node } else { @original_of(node) else node })
  Model { ..self, nodes: @nodes.filter(node => kept.has(node)) }
}

// The variants that a caller gets, in a directory and below it.
fn Model.reached(self, preferences: [Tag], parent: [Step] = []) -> List<Node> {
  @names.filter_map(name => @best(preferences, parent, name)).flat_map(node => {
    if node.contents is none { [node] + @reached(preferences, node.steps()) } else { [node] }
  })
}

// All that a fleet can read, without the files' labels.
fn Model.readings(self, fleet: [List<Tag>]) -> List<(List<Step>, Text, Text?)> {
  fleet.flat_map(preferences => {
    @reached(preferences).map(node => (node.parent, node.step.name, node.contents))
  })
}

fn Model.expect_copies_left_out(self, volume: Volume, fleet: [List<Tag>]) {
  contexts = fleet.map(preferences => context_of(preferences))
  trimmed = volume.trimmed(contexts, leave_out_copies: true)
  paths = exact_paths(trimmed)
  plain = fleet.flat_map(preferences => @reached(preferences))
  staying = plain.filter(node => @original_of(node) is not none and paths.has(node.path()))
  expected = @without_copies(plain, staying)
  expect paths.sorted() == expected.nodes.map(node => node.path()).sorted()
  for preferences in fleet { _ = expected.expect_same_view(trimmed, preferences) }

  // Everyone reads what they did, and a copy only stays for the sake of that.
  readings = @readings(fleet)
  expect expected.readings(fleet) == readings
  expect staying.is_empty() or @without_copies(plain, []).readings(fleet) != readings
  for one in staying {
    expect @without_copies(plain, staying.filter(other => other != one)).readings(fleet) != readings
  }

  plain_trim = volume.trimmed(contexts)
  expect paths.size <= exact_paths(plain_trim).size and trimmed.capacity() <= plain_trim.capacity()
  expect expected.contents_size() <= @without_copies(plain, plain).contents_size()
  expect Volume.mount(trimmed.to_image()).free_bytes() == 0
  expect volume.trimmed(contexts.reversed(), leave_out_copies: true).to_image()
    == trimmed.to_image()
}

// These are so close that a variant often ranks between a copy and its original.
fn close_tag(edit rng: random.Rng) -> Tag {
  (width, height) = [(0, 0), (2, 3), (4, 4)][rng.below(3)]
  region = ["", "-150", "-BA", "-HR", "-ME", "-RS"][rng.below(6)]
  Tag { language: if rng.below(8) == 0 { "*" } else { "sr" }, region, width, height }
}

// Most files hold the usual text for their screen, and so are copies or originals.
fn volume_of_copies(edit rng: random.Rng) -> (Volume, Model) {
  var volume = Volume.new(1 << 15), model = Model { names: ["a", "b"], contents_room: none }
  var parents: List<List<Step>> = [[]]
  for _ in 0..120 {
    step = Step { name: model.names[rng.below(2)], tag: close_tag(edit rng) }
    size = if rng.below(5) == 0 { rng.below(5) } else { step.tag.width }
    contents: Text? = if rng.below(20) == 0 { none } else { "x".repeat(size) }
    node = Node { parent: parents[rng.below(min(parents.size, 2))], step, contents }
    model.add(edit volume, node)
    if contents is none and model.nodes.has(node) { parents.push(node.steps()) }
  }

  (volume, model)
}

test "a copy is left out unless the fleet would then read something else" (seed: u64) {
  set_time_limit(120s)
  var rng = random.new(seed)
  (volume, model) = volume_of_copies(edit rng)
  for _ in 0..4 {
    model.expect_copies_left_out(volume, List.filled_by(1 + rng.below(7), _ => {
      tag = close_tag(edit rng)
      List.filled_by(1 + rng.below(3), _ => Tag { ..tag, region: close_tag(edit rng).region })
    }))
  }
}

// Long names fill blocks quickly. Some start with others, and one isn't ASCII.
fn long_names() -> List<Text> {
  ["a", "a".repeat(90), "a".repeat(254), "a".repeat(255), "b".repeat(200), "語".repeat(85)]
}

// Each width is another label, and these sort among the ones that `random_tag` draws.
fn crowd_tag(width: Int) -> Tag {
  Tag {
    language: ["*", "sr", "uz"][width % 3],
    region: ["", "", "-150", "-RS"][width % 4],
    width,
    height: 1,
  }
}

// Gives one name about as many variants as fill one block or two.
fn Model.crowd(edit self, edit volume: Volume, edit rng: random.Rng) {
  Node { parent, step, .. } = @random_node(edit rng)
  per_block = (4085 - step.name.size) / 20
  var widths = List.filled_by((1 + rng.below(2)) * per_block - 2 + rng.below(8), i => i + 1)
  rng.shuffle(edit widths)
  for width in widths {
    contents: Text? = if rng.below(100) == 0 { none } else { "{width}" }
    @add(edit volume, Node { parent, step: Step { ..step, tag: crowd_tag(width) }, contents })
  }
}

// A chain of directories that every caller can follow, with crowded names and others around it. It
// ends up nearly full, so that blocks and contents compete for room.
fn large_volume(edit rng: random.Rng) -> (Volume, Model) {
  var volume = Volume.new(1 << 17), model = Model { names: long_names(), contents_room: none }
  var parent = List<Step>()
  for _ in 0..3 {
    step = Step { name: model.names[rng.below(model.names.size)], tag: Tag {} }
    model.add(edit volume, Node { parent, step, contents: none })
    parent.push(step)
  }

  for _ in 0..2 { model.crowd(edit volume, edit rng) }
  for _ in 0..3 {
    for _ in 0..120 { model.change_at_random(edit volume, edit rng) }
    volume.resize(volume.capacity() - volume.free_bytes() + rng.below(3 * 4096))

    // Mounting checks the whole structure, even if its result isn't used.
    mounted = Volume.mount(volume.to_image())
    if rng.below(2) == 0 { volume = mounted }
  }

  (volume, model)
}

test "a volume of many blocks, with nested and crowded names, agrees with the model" (seed: u64) {
  set_time_limit(120s)
  var rng = random.new(seed)
  (volume, model) = large_volume(edit rng)
  expect model.block_count(volume) >= 4
  expect exact_paths(volume).sorted() == model.nodes.map(node => node.path()).sorted()

  fleet = List.filled_by(2 + rng.below(4), _ => {
    random_preferences(edit rng) + [crowd_tag(1 + rng.below(420))]
  })

  for preferences in fleet { _ = model.expect_same_view(volume, preferences) }
  model.expect_same_when_trimmed(volume, fleet)
}

test "trimming for a fleet with every label keeps the whole root, in no more room" (seed: u64) {
  set_time_limit(120s)
  var rng = random.new(seed)
  (volume, model) = large_volume(edit rng)

  // A caller gets the variant that's their first preference, so crowded names stay crowded.
  tags = Set.of(model.nodes.map(node => node.step.tag)).keys()
  trimmed = volume.trimmed(tags.map(tag => context_of([tag])))
  expect trimmed.capacity() <= volume.capacity() - volume.free_bytes()
  expect trimmed.list_variants("/") == volume.list_variants("/")
  expect Volume.mount(trimmed.to_image()).free_bytes() == 0
}
