// Times each operation on volumes of several shapes.

import random
import variantfs { Context, Volume }
import /tests/costs/helpers { language }

const all_screens: List<Text> = ["", "@128x64", "@320x240", "@480x800"]
const lookups = 1_000_000

data Shape { names: Size, languages: Size, screens: Size, file_size: Size }

fn timed<R: Owned, E>(title: Str, count: Int, work: fn() -> R fails E) -> R fails E {
  start = Clock.monotonic()
  outcome = work()
  elapsed = Clock.monotonic() - start
  per_call: Text = if count > 1 { ", {elapsed.micros() * 1000 / count} ns each" } else { "" }
  Console.print("  {title}: {elapsed.ms()} ms{per_call}")
  outcome
}

fn time_lookups(title: Str, volume: Volume, context: Context, paths: [Text]) {
  var reads = 0
  timed(title, lookups, () => {
    for i in 0..lookups {
      reads += volume.open(context, paths[i % paths.size]).directory_reads
    }
  })

  Console.print("    {F64(reads) / F64(2 * lookups)} directory reads for each step")
}

fn measure(shape: Shape) {
  Console.print("{shape}")
  var rng = random.new(1), paths = List.filled_by(shape.names, i => "prompts/prompt-{i}")
  rng.shuffle(edit paths)
  languages = List.filled_by(shape.languages, language)
  labels = languages.flat_map(code => all_screens[..shape.screens].map(screen => code + screen))
  files = labels.flat_map(label => paths.map(path => "{path};{label}"))
  contents = List.filled(shape.file_size, u8(1))

  var volume = Volume.new(files.size * (shape.file_size + 100) + (1 << 16))
  volume.add_directory("prompts")
  timed("add", files.size, () => {
    for file in files { volume.add_file(file, contents) }
  })

  context = Context.parse("zu, {language(shape.languages / 2)}, {language(0)}").on_screen(320, 240)
  time_lookups("open", volume, context, paths)
  listed = timed("list", 1, () => volume.list(context, "prompts"))
  trimmed = timed("trim", 1, () => volume.trimmed([context]))
  Console.print(
    "    {listed.size} names, from {volume.capacity() - volume.free_bytes()} bytes to {trimmed.capacity()}"
  )
  time_lookups("open when trimmed", trimmed, context, paths)
  volume = timed("save and mount", 1, () => Volume.mount(volume.to_image()))

  volume.remove(files[0])
  timed("compact and shrink", 1, () => volume.resize(volume.capacity() - volume.free_bytes()))
  timed("remove", files.size - 1, () => {
    for file in files[1..] { volume.remove(file) }
  })
}

fn main() {
  measure(Shape { names: 2000, languages: 40, screens: 4, file_size: 200 })
  measure(Shape { names: 1_000_000, languages: 1, screens: 1, file_size: 30 })
}
