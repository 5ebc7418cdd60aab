# variantfs

A payment service ships prompts and pictures to many kinds of terminal, in many languages. This package lets it keep them all in one file system, called a **volume**, and lets every terminal ask for them by the same paths. One name holds **variants** for different languages, scripts, regions and screens, and the reader's preferences decide which one opens. A volume is simulated in memory, and the package does no input or output itself.

## Build, trim, ship and read

Add the package with `stet add DIR local/variantfs`, where DIR is this folder. Its main job has four steps.

1. **Build** one volume with every variant. A variant's label follows a `;` in its path.
2. **Trim** it for a fleet. A **context** is one reader's preferences, such as a cardholder's languages on a terminal's screen, and a **fleet** is the list of all the contexts that a group of terminals will use. The trimmed volume has only the variants that those contexts get.
3. **Ship** its **image**, which is the whole volume as a list of bytes. You can send that in any way that you like.
4. **Read** from it on the terminal, after mounting the image.

```stet
import local/variantfs { Context, Volume }

fn main() {
  // Build a volume of 1 MiB.
  var master = Volume.new(1 << 20)
  master.add_directory("prompts")
  master.add_file("prompts/pin", "Enter PIN")
  master.add_file("prompts/pin;de", "PIN eingeben")
  master.add_file("prompts/pin;fr", "Code ?")
  master.add_file("prompts/pin;fr@320x240", "Saisissez votre code")

  // Trim it for small terminals that serve French and English.
  french = Context.parse("fr, en").on_screen(128, 64)
  english = Context.parse("en").on_screen(128, 64)
  trimmed = master.trimmed([french, english])
  Console.print("{trimmed.list_variants("prompts").size} variants")  // 2 variants

  // Ship these bytes.
  image = trimmed.to_image()
  Console.print("{image.size} bytes")  // 8207 bytes

  // On the terminal, mount them and read by a plain path.
  volume = Volume.mount(image)
  Console.print(volume.read(french, "prompts/pin").utf8_lossy())   // Code ?
  Console.print(volume.read(english, "prompts/pin").utf8_lossy())  // Enter PIN
}
```

Each context of the fleet reads just what it did before the trim, but **a context outside the fleet is promised nothing.** Here a German cardholder would now get `Enter PIN`. A trimmed volume has no free space, so resize it before you add to it. Mounting refuses a damaged image, but can't tell who made it, so sign an image that crosses an untrusted network.

demo/main.stet is a longer example. Build it with `stet build demo/main.stet -o tmp/demo`.

The sections below say which variant opens, how regions work, what each call does and costs, [what's proved](#whats-proved) and [what's only tested](#whats-only-tested).

## Which variant opens

A **label** is `LANGUAGE[-SCRIPT][-REGION][@WIDTHxHEIGHT]`, as in `fr`, `pt-BR`, `sr-Latn@320x240` or `*@128x64`, where `*` stands for no language. A context is a list of labels, which are the caller's preferences with the most wanted first. `on_screen(width, height)` states the real screen. A preference with no screen gets that one, and one with a screen gets the lesser of the two widths and the lesser of the two heights. Their regions stay as they are.

A variant fits a preference that has the variant's language, script and region, and a screen at least as wide and as tall. A part that the variant leaves out always fits, so the variant `*` serves everyone. A part that the *preference* leaves out offers nothing: `sr` gets none of `sr-Latn`, `sr-RS` and `sr@128x64`.

Preferences that are next to each other, and equal apart from their regions, form a **run**. Any other preference is a run by itself. A variant fits a run if it fits any preference in it.

Among the variants that fit some run, these decide in turn:
1. The language: a variant with one comes at the earliest run that it fits. Variants with no language come last, or where the caller first lists the language `*`.
2. The earliest run that the variant fits.
3. A script beats no script.
4. The region that comes first in that run. A variant with no region comes where the run first has a preference with no region, or else last.
5. The screen with the most pixels, and then the wider one.

So `fr, *@320x240` gets `*` rather than `*@320x240`, since `*` already fits `fr`. The way to state a screen is `on_screen`: `Context.parse("fr").on_screen(320, 240)` gets `*@320x240`.

Only equal labels can tie, so a name refuses a second variant with the same label. Directories have variants too. A lookup takes the best at each step, and never goes back to try another. So a regional directory has to hold every file that its readers need.

## Regions

A **region** is two ASCII letters in either case, or three ASCII digits, as in `pt-BR`, `es-419`, `zh-Hant-TW@320x240` or `*-CH`. It prints in capitals, with any leading zeros. Regions aren't checked against a registry, and none is inferred or contains another. So `pt-BR` can get `pt`, but neither `pt` nor `pt-AO` gets `pt-BR`.

To fall back from one region to another, list them side by side. `es-MX, es-419, es` is one run, so it gets `es-419` rather than `es`. `es-MX, en, es-419` is three, and gets `es`. Runs are taken at the lookup, so `on_screen` can join two by making their screens equal.

A card gives the cardholder's languages, but the terminal knows its own region. Just before each preference that doesn't have that region already, `in_region(text)` puts the same preference with it. It drops and reorders nothing. It fails with `BadLabel` if the text isn't a region.

```stet
import local/variantfs { Context, Volume }

fn main() {
  var volume = Volume.new(1 << 20)
  volume.add_file("logo", "Cards")
  volume.add_file("logo;*-BR", "Brazilian cards")
  volume.add_file("logo;*-CH", "Swiss cards")
  volume.add_file("pin;en-CH", "Enter PIN")
  volume.add_file("pin;pt-BR", "Digite a senha")

  terminal = Context.parse("pt-BR, en").in_region("CH")
  Console.print("{terminal.preferences}")                    // [pt-CH, pt-BR, en-CH, en]
  Console.print(volume.read(terminal, "logo").utf8_lossy())  // Swiss cards
  Console.print(volume.read(terminal, "pin").utf8_lossy())   // Digite a senha
}
```

Adding `*-CH` to the end of the list wouldn't get that logo, since `*` fits an earlier run. A region can be stated again, which can double the number of preferences each time.

Images from before there were regions still mount. A volume that holds no region saves in that same format, whatever it held earlier, so older terminals can mount it. They refuse an image that holds a region, with `:bad_blocks`.

## Leaving out copies

A file with a region is a **copy** if its name also has a file with the same contents and the same label less the region, which is its **original**. So `pin;fr-CA@128x64` can be a copy of `pin;fr@128x64`, but not of `pin;fr`. Empty files count, and directories don't.

`volume.trimmed(fleet, leave_out_copies: true)` keeps the original wherever a plain trim would keep a copy. Several copies come down to that one file, and opening and listing show its label.

Every context still reads the same contents, so a copy stays if another kept variant would otherwise be read in its place. For the two contexts `fr-BE, fr-CA` and `fr-CA`, `pin;fr-BE` stays unless `pin;fr-CA` has the same contents, since the first context would take that over `pin;fr`. The result isn't always the smallest possible, and a context may see the label of another file with the same contents.

A trim promises nothing to a context outside its fleet, so **a fleet has to list each pairing of card and terminal that it serves.** The contexts `fr-BE` and `fr-CA` don't cover a Canadian card in a Belgian terminal, which asks for `fr-BE, fr-CA`. Such a fleet may keep most of its copies, since one region whose contents differ can hold back the copy of every region that it's paired with.

## Calls

Readers use a plain path, such as `help/card`. Writers use an **exact path**, such as `help;fr/card;*@128x64`, in which a name by itself means its `*` variant.

| Call | What it does |
|-|-|
| `Volume.new(capacity)` | Makes an empty volume, from 4,096 bytes to just under 4 GiB |
| `open(context, path)` | Returns the chosen variant's label, kind and contents, and the directory reads that it took |
| `read(context, path)` | Returns a file's contents, without copying them |
| `list(context, path)` | Lists the names that the context can open |
| `add_file(exact, contents)`, `add_directory(exact)` | Adds a variant |
| `replace_file(exact, contents)`, `remove(exact)` | Changes or removes one variant |
| `list_variants(exact)` | Lists every variant in a directory. A name's are in order of language, script, region and screen, with no region first and digits before letters |
| `trimmed(fleet)` | Returns a new volume with just what those contexts get, and no free space |
| `trimmed(fleet, leave_out_copies: true)` | The same, with originals in place of their regional copies |
| `resize(capacity)`, `capacity()`, `free_bytes()` | Changes or reports the volume's size. Any size below what's in use fails with a `TooSmall` that has the size `needed` |
| `to_image()`, `Volume.mount(bytes)` | Turns a volume into bytes, and back |

If the last change was a removal, that variant can be added back, as the same kind and with contents no larger. That holds however little room is free, and even if the volume was saved and mounted in between. The one exception is a directory for which no id is left. A file goes back where it lay, so this takes about as long as any other add, unless the volume was mounted in between.

A call on a path fails with an `Error`, whose `reason` is a case such as `:missing`, `:tie` or `:full` (src/error.stet).

## Speed and memory

These times are from bench/main.stet, for paths of two steps and a fleet of one context.

| Volume | `open` | `add_file` | `trimmed` | Save and mount |
|-|-|-|-|-|
| 2,000 names in 40 languages for 4 screens | 0.6 µs, or 0.2 µs once trimmed | 1.6 µs | 4 ms | 125 ms |
| 1,000,000 names in one directory | 1.2 µs | 2.9 µs | 390 ms | 330 ms |

### Reading

A name's variants are 20-byte records right after it, in a directory block of 4,096 bytes. Each block's first name is kept in memory, so a step of a path reads one block however large the directory is. A block holds about 200 variants of a name, and always at least 191. A name with more takes another read for each further block.

A lookup may compare each of a name's variants with each preference. At the extreme, a name with all 1,676 regions takes 6 ms to open for a context that lists them all.

### Changing

**Leave spare room in a volume that changes often.** A write that needs the space that earlier files left compacts the whole volume, which takes 100 to 300 ms at the sizes in the table.

Replacing a file with contents no larger never compacts, and nor does adding back the variant that was just removed. Only the last removal is remembered, so on a full volume, add each file back before you remove the next.

Adds slow down in two kinds of extreme volume.
- An add rewrites all of its name's variants, so 20,000 variants of one name take about a second to add.
- A new block shifts the list of first names, so a million names of 255 bytes take up to 20 seconds.

### A trim's time

Trimming takes time for each context, so give a fleet just one for each kind of terminal and card.

Leaving out copies takes about as long as a plain trim, which is 1.5 s for a 4 GiB volume of a million copies. It doesn't compare files again for each context, so the costs of large files and of a large fleet don't multiply.

The exception is a name whose copies have to stay, which takes further passes. A chain of 1,675 copies that each stay because of the one before takes 25 s.

### A trim's memory

Directories that are side by side take no memory for each context. A trim of 50,000 of them for 15,000 contexts takes about 30 MiB.

A deep path can take another 8 bytes for each context, at each step that has another name's directory beside it. That's 120 MiB for 1,000 such steps and 15,000 contexts.

## What's proved

Stet's prover checks the statements in this section for every input. They're written as claims on the calls in variantfs.stet, and as laws in src/proved.stet. They're stated in terms of a plain list of variants (src/model.stet) and the ranking above (src/ranking.stet), and hold for every volume, whether it was built, trimmed or mounted.

**Labels and contexts**
- `Label.parse` accepts just the texts of the form above, in either case: a language of 2 or 3 ASCII letters or `*`, a script of 4 ASCII letters, a region of 2 ASCII letters or 3 digits, and sides from 1 to 65,535.
- `Context.parse` gives every preference of its text, in order, and fails just when one of them isn't a label.
- `in_region` fails just when its text isn't a region, and never panics. It adds just the preferences described under Regions. `on_screen` changes no preference's language, script or region.

**Reading**
- `open`, `read` and `list` take the best variant at every step of a path, by the whole ranking, and otherwise fail with the right reason. So nobody gets a language or script that they didn't ask for.
- Nobody opens or lists a variant for a region that isn't in their preferences, or passes through such a directory.
- Where none of a name's variants has a region, the one that's taken is the best by the ranking from before regions (src/earlier_ranking.stet), with the regions left out of the preferences.
- Stating a region hides none of a directory's names. It may choose another variant of that directory, though, with other names in it.
- After `on_screen`, nothing that's opened or listed is labeled wider or taller than that screen, whatever the preferences said before, and even if a region is stated next.
- Volumes with the same variants give the same answers, whatever order their files and directories were added in.
- A listing has exactly the names that the caller can open, in order, each with the label, kind and size that opens.
- `open` counts one directory read for each step, if no name on the path has more than 191 variants in any directory.

**Changing**
- No name has two variants with one label, and two different labels never tie. Adding one that would tie fails with `:tie`.
- A change sets just the variant at its exact path, and every other variant keeps its contents. So a file reads back as it was written. `resize` changes no variant.
- A change that's refused leaves the volume exactly as it was.
- Adding a new variant to a directory succeeds if there's room for its contents and one block. A new directory also needs one of the four billion ids to be left.
- `replace_file` succeeds just when the file exists and there's room for its growth, `remove` just when it names a file or an empty directory, and `resize` just when what's in use fits.
- Resizing to less than a volume needs, even to zero or a negative size, fails with `TooSmall` and that need, and never panics.
- The room that's left, `free_bytes()`, is the capacity less the header, the directory blocks and the files' contents. Only `resize` changes the capacity.
- Straight after a removal, a file can be added back with contents no larger, and adding a directory back can only fail with `:out_of_ids`. That holds too if the volume is saved in between and `mount` accepts the image. If it isn't mounted in between, neither the removal nor the add compacts the volume.

**Trimming**
- For each context of the fleet, every path leads to the same variant and contents in the trimmed volume, or is refused for the same reason. If copies are left out, a file's label may differ, and nothing else.
- That covers only those very contexts. Any other may read something else, even one that just combines their preferences. So trimming for the two contexts `fr-BE` and `fr-CA` doesn't cover `fr-BE, fr-CA`.
- The trimmed volume has only variants of the volume that was trimmed, at the same exact paths and with the same contents. It has no free space, and is no larger than what that volume has in use.
- A trim keeps only variants that the fleet could open before it. The one exception is an original, where a copy that the fleet opened has been left out.
- Leaving out copies never keeps more variants, or more bytes of contents, than a plain trim for the same fleet. That it leaves out any at all is only tested.

**Images**
- `mount` ends without a panic on any bytes. What it accepts has no ties, no files that overlap and no directory with two parents.
- A directory block has only zeros after its entries.
- If `mount` accepts what `to_image` returned, it has the same variants and contents, regions included, and the same room for an add.

**Panics.** No call on a volume panics, and every index and sum in the package is proved to be in range. There are two exceptions:
- A capacity has to be under 4 GiB, a new volume's at least 4,096 bytes, and a screen's sides from 1 to 65,535. Passing any other number to `Volume.new`, `resize` or `on_screen` panics in your own code, so check one that comes from outside.
- A reader's path of several terabytes could overflow the count of directory reads.

The proofs rely on the claims of Stet's own library, and on memory not running out. Of the calls, only `mount` is proved to end. A program that imports the package proves part of it again, which takes about a minute the first time.

## What's only tested

Tests check the following on chosen and random inputs, but no proof covers them.

**Labels**
- A parsed label or a stated region has the parts that its text names, and a label prints as it should. An exact path's label is the one after its `;`, or else `*`. The proofs above start from what parsing gives. All 1,676 regions are parsed, saved, mounted, printed and opened.

**Changing and trimming**
- `list_variants` returns every variant in a directory, and a refused change gives the right reason. Most of those reasons have no proof.
- Asking to leave out copies puts each one's original in its place, and leaves out nothing else, whatever the order of the fleet. A copy stays only if leaving out that one too would change what the fleet reads. So two may stay that could have gone together.

**Images**
- `mount` accepts every image that `to_image` makes.
- `mount` refuses a damaged image. On every call it checks a CRC, that every directory can be reached, that every label and region is one that a text could give, and that the header's padding and the free space are zeros. None of that shows who made an image.
- A mounted volume has directory ids left, unless its image uses the highest.
- An image holds nothing of what was removed, replaced or trimmed away.
- An image has the bytes that its format calls for, and a volume with no regions has the earlier format. A record is proved to have one of the earlier kinds just when it has no region. That the earlier release refuses the others was tried by hand.

**Time and memory**
- Directory blocks stay half full on average.
- A call on one path doesn't go through a whole directory, unless it lists that directory or compacts the volume.
- A trim's time doesn't grow as the files' sizes times the contexts, and its memory doesn't grow as the side-by-side directories times the contexts. Removing a file and adding it back stays quick in a full volume. test/costs.sh checks these three, with the programs in tests/costs/.

Random changes are compared with a plain model (tests/model.tests), on small volumes and on ones of many blocks with nested directories and crowded names. tests/images.tests forges images of one block and of several.
