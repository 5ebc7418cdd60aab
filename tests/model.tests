// Compares a volume with a plain list of its variants, written from the rules in README.md.

import random
import variantfs { Context, Error, Reason, Volume }

data Tag { language: Text = "*", script: Text = "", width: Int = 0, height: Int = 0 }
data Step { name: Text, tag: Tag }

// A directory has no contents.
data Node { parent: List<Step>, step: Step, contents: Text? }

type Model { nodes: List<Node> = [] }

const all_names: List<Text> = ["a", "b", "c"]

fn Tag.spelled(self) -> Text {
  "{@language}{@script}{if @width == 0 { "" } else { "@{@width}x{@height}" }}"
}

fn Node.steps(self) -> List<Step> { @parent + [@step] }

fn Node.path(self) -> Text {
  @steps().map(step => "{step.name};{step.tag.spelled()}").join("/")
}

fn Model.best(self, preferences: [Tag], parent: [Step], name: Str) -> Node? {
  variants = @nodes.filter(node => node.step.name == name and node.parent == parent)
  for preference in preferences + [Tag {}] {
    attempts: List<Tag> = if preference.language == "*" {
      preferences.map(tag => Tag { ..tag, language: "*" })
    } else {
      [preference]
    }

    for attempt in attempts {
      for script in [attempt.script, ""] {
        if largest_for(variants, Tag { ..attempt, script }) is some(node) { return node }
      }
    }
  }

  none
}

fn largest_for(variants: [Node], wanted: Tag) -> Node? {
  suitable = variants.filter(node => {
    tag = node.step.tag
    (tag.language, tag.script) == (wanted.language, wanted.script)
      and tag.width <= wanted.width
      and tag.height <= wanted.height
  })

  suitable.max_by(node => (node.step.tag.width * node.step.tag.height, node.step.tag.width))
}

// Walks everything that a caller can reach, and returns the exact paths of what they get.
fn Model.expect_same_view(
  self,
  volume: Volume,
  preferences: [Tag],
  parent: [Step] = [],
) -> List<Text> {
  context = context_of(preferences)
  var reached = List<Text>(), listing = List<Text>()
  for name in all_names {
    path = "{parent.map(step => step.name).join("/")}/{name}"
    node = @best(preferences, parent, name) else {
      expect volume.open(context, path) fails Error { reason: :missing, .. }
      continue
    }

    expect "{volume.open(context, path).label}" == node.step.tag.spelled()
    listing.push("{name};{node.step.tag.spelled()}")
    reached.push(node.path())
    if node.contents is some(contents) {
      expect volume.read(context, path) == contents
    } else {
      reached.append(@expect_same_view(volume, preferences, node.steps()))
    }
  }

  listed = volume.list(context, parent.map(step => step.name).join("/"))
  expect listed.map(line => "{line.name};{line.label}") == listing
  reached
}

fn context_of(preferences: [Tag]) -> Context {
  Context.parse(preferences.map(tag => tag.spelled()).join(","))
}

fn random_tag(edit rng: random.Rng) -> Tag {
  (width, height) = [(0, 0), (0, 0), (0, 0), (2, 3), (3, 2), (4, 1), (4, 4)][rng.below(7)]
  Tag {
    language: ["*", "sr", "uz"][rng.below(3)],
    script: ["", "", "-Latn", "-Cyrl"][rng.below(4)],
    width,
    height,
  }
}

fn random_preferences(edit rng: random.Rng) -> List<Tag> {
  List.filled_by(1 + rng.below(3), _ => random_tag(edit rng))
}

fn Model.random_node(self, edit rng: random.Rng) -> Node {
  directories = @nodes.filter(node => node.contents is none)
  pick = rng.below(directories.size + 2)
  Node {
    parent: if pick < directories.size { directories[pick].steps() } else { [] },
    step: Step { name: all_names[rng.below(3)], tag: random_tag(edit rng) },
    contents: if rng.below(5) == 0 { none } else { "{rng.below(1000)}.".repeat(rng.below(9)) },
  }
}

fn refusal(change: fn() fails Error) -> Reason? {
  change() catch error { return error.reason }
  none
}

// These runs never need a second directory block. The contents soon fill this much, so that changes
// are refused and holes are reused.
const contents_room = 400

fn Model.has_room(self, growth: Int) -> Bool {
  @nodes.sum(node => node.contents?.size else 0) + growth <= contents_room
}

fn Model.add(edit self, edit volume: Volume, added: Node) {
  outcome = refusal(() => if added.contents is some(contents) {
    volume.add_file(added.path(), contents)
  } else {
    volume.add_directory(added.path())
  })

  if @nodes.any(node => node.parent == added.parent and node.step == added.step) {
    expect outcome == :tie
  } else if not @has_room(added.contents?.size else 0) {
    expect outcome == :full
  } else {
    expect outcome is none
    @nodes.push(added)
  }
}

fn Model.remove(edit self, edit volume: Volume, position: Int) {
  outcome = refusal(() => volume.remove(@nodes[position].path()))
  steps = @nodes[position].steps()
  if @nodes.any(node => node.parent == steps) {
    expect outcome == :not_empty
  } else {
    expect outcome is none
    @nodes.remove(position)
  }
}

fn Model.replace(edit self, edit volume: Volume, position: Int, contents: Str) {
  outcome = refusal(() => volume.replace_file(@nodes[position].path(), contents))
  old_size = @nodes[position].contents?.size else {
    expect outcome == :is_a_directory
    return
  }

  if not @has_room(contents.size - old_size) {
    expect outcome == :full
  } else {
    expect outcome is none
    @nodes[position].contents = contents
  }
}

fn Model.change_at_random(edit self, edit volume: Volume, edit rng: random.Rng) {
  match if @nodes.is_empty() { 2 } else { rng.below(7) } {
    0 => @remove(edit volume, rng.below(@nodes.size))
    1 => @replace(edit volume, rng.below(@nodes.size), "{rng.below(1000)}!".repeat(rng.below(12)))
    else => @add(edit volume, @random_node(edit rng))
  }
}

fn random_volume(edit rng: random.Rng) -> (Volume, Model) {
  var volume = Volume.new(2 * 4096 + contents_room), model = Model {}
  for _ in 0..70 {
    model.change_at_random(edit volume, edit rng)
    if rng.below(20) == 0 { volume = Volume.mount(volume.to_image()) }
  }

  (volume, model)
}

test "every caller opens and lists what the model says" (seed: u64) {
  var rng = random.new(seed)
  (volume, model) = random_volume(edit rng)
  for _ in 0..6 {
    _ = model.expect_same_view(volume, random_preferences(edit rng))
  }
}

fn exact_paths(volume: Volume, directory: Str = "") -> List<Text> {
  var paths = List<Text>()
  for listed in volume.list_variants(directory) {
    path = "{directory}/{listed.name};{listed.label}"
    paths.push(path.trim_prefix("/"))
    if listed.kind is :directory { paths.append(exact_paths(volume, path)) }
  }

  paths
}

test "trimming keeps all that the fleet reads, and nothing else" (seed: u64) {
  var rng = random.new(seed)
  (volume, model) = random_volume(edit rng)
  fleet = List.filled_by(rng.below(6), _ => random_preferences(edit rng))
  trimmed = volume.trimmed(fleet.map(preferences => context_of(preferences)))
  reached = fleet.flat_map(preferences => model.expect_same_view(trimmed, preferences))
  expect Set.of(exact_paths(trimmed)) == Set.of(reached)
}
