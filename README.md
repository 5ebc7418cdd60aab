# variantfs

A file system on a simulated volume, in which one name holds variants for different languages, scripts and screens. Each caller's preferences decide which one opens.

Add the package with `stet add DIR local/variantfs`, where DIR is this folder.

```stet
import local/variantfs { Context, Volume }

fn main() {
  var volume = Volume.new(1 << 20)
  volume.add_directory("prompts")
  volume.add_file("prompts/pin", "Enter PIN")
  volume.add_file("prompts/pin;fr", "Code ?")
  volume.add_file("prompts/pin;fr@320x240", "Saisissez votre code")

  terminal = Context.parse("br, fr").on_screen(128, 64)
  Console.print(volume.read(terminal, "prompts/pin").utf8_lossy())  // Code ?

  shipped = Volume.mount(volume.trimmed([terminal]).to_image())
  Console.print("{shipped.list_variants("prompts").size}")  // 1
}
```

demo/main.stet is a longer example. Build it with `stet build demo/main.stet -o tmp/demo`.

## Which variant opens

A **label** is `LANGUAGE[-SCRIPT][@WIDTHxHEIGHT]`, as in `fr`, `sr-Latn@320x240` or `*@128x64`, where `*` stands for no language. A **context** is a list of labels: the caller's preferences, with the most wanted first.

A variant fits a preference that has the variant's language and script, and a screen at least as wide and as tall. A part that the variant leaves out always fits, so the variant `*` serves everyone. A part that the *preference* leaves out offers nothing: `sr` gets neither `sr-Latn` nor `sr@128x64`.

Among the variants that fit some preference, these decide in turn:
1. The language: a variant with one comes at the earliest preference that it fits. Variants with no language come last, or where the caller first lists the language `*`.
2. The earliest preference that the variant fits.
3. A script beats no script.
4. The screen with the most pixels, and then the wider one.

Only equal labels can tie, so a name refuses a second variant with the same label. Directories have variants too. A lookup takes the best at each step, and never goes back to try another.

## Calls

Readers use a plain path, such as `help/card`. Writers use an **exact path**, such as `help;fr/card;*@128x64`, in which a name by itself means its `*` variant.

| Call | What it does |
|-|-|
| `Volume.new(capacity)` | Makes an empty volume, from 4,096 bytes to just under 4 GiB |
| `open(context, path)` | Returns the chosen variant's label, kind and contents, and the directory reads that it took |
| `read(context, path)` | Returns a file's contents, without copying them |
| `list(context, path)` | Lists the names that the context can open |
| `add_file(exact, contents)`, `add_directory(exact)` | Adds a variant |
| `replace_file(exact, contents)`, `remove(exact)` | Changes or removes one variant |
| `list_variants(exact)` | Lists every variant in a directory |
| `trimmed(contexts)` | Returns a copy with just what those contexts get, and no free space |
| `resize(capacity)`, `capacity()`, `free_bytes()` | Changes or reports the volume's size |
| `to_image()`, `Volume.mount(bytes)` | Turns a volume into bytes, and back |

A call on a path fails with an `Error`, whose `reason` is a case such as `:missing`, `:tie` or `:full` (src/error.stet).

## Layout and speed

A name's variants are 20-byte records right after it, in a 4,096-byte directory block. Each block's first name is kept in memory, so a path step reads one block however large the directory is. A block holds about 200 variants of a name (at least 191). A name with more takes another read for each further block.

These times are from bench/main.stet, for paths of two steps:

| Volume | `open` | `add_file` | `trimmed` | Save and mount |
|-|-|-|-|-|
| 2,000 names in 40 languages for 4 screens | 0.6 µs, or 0.2 µs once trimmed | 1.6 µs | 4 ms | 125 ms |
| 1,000,000 names in one directory | 1.2 µs | 2.9 µs | 390 ms | 330 ms |

A write that needs the space that earlier files left compacts the whole volume, which takes 100 to 300 ms at these sizes. So leave spare room in a volume that changes often.

## What's proved

- `open` never returns a variant labeled with a language or script that the caller didn't ask for, or with a screen larger than they can take.
- A change that's refused leaves the volume exactly as it was.
- Of the choice among one name's variants (src/proved.stet):
  - A variant is chosen whenever one fits, and the order of the variants doesn't matter.
  - Two different labels never tie.
  - If a variant with a language fits the caller's first preference, they get that language. If one has exactly that preference's label, they get that variant.
  - Dropping variants that a context doesn't get never changes what it gets.

## What's only tested

Parsing labels, storing and finding variants, and the rest of the ranking are only tested. So are these rules about a whole volume:
- A repeated label is refused, a file reads back as written, and a listing shows exactly what can be opened. Trimming keeps all that the fleet reads, and nothing else. Random changes are compared with a plain model (tests/model.tests).
- A step takes one directory read unless the name overflows a block.
- `mount` refuses a damaged image. It checks a CRC and the whole structure on every call. That doesn't show who made an image, so sign one that crosses an untrusted network.

Indexes and sums in the storage code that aren't proved are checked at run time, and panic if they're out of range.
