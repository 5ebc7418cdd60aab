# Reviews

## 2027-01-08, at 2a5f9b5

I found no wrong answer and no lost data. I found one bug of speed.

### What I tried
All of it went through an optimized program that imports the package.
- About 340,000 calls against a model of my own, written from README.md: changes, resizes, mounts, lookups with `on_screen` and `in_region` in either order, and 3,000 trims that leave out copies. Every context read the same contents. Where there was no clash with rule 5, the result was exactly the ticket's.
- Odd labels, regions and paths, names of 255 bytes, and empty files and fleets.
- Images that were cut short, doubled or had a bit flipped, which were all refused, and 3,000 that were forged with a good checksum. The 300 of those that mounted could be trimmed, changed and mounted again. Removed and replaced contents weren't in the image.
- A full volume of 4 GiB less a byte, 200,000 directories, and a path of 4,000 steps.
- The times of both kinds of trim, with up to 15,000 contexts and 250 regions.

### Bug: leaving out copies can take 100 times as long as a plain trim, though no copy stays
**Input.** There are 500 pictures of 1,536,000 bytes (480 × 800 × 4). Each has the variants `*`, `*-CH` and `*@480x800`, with the same contents. The fleet has `Context.parse("A, B").on_screen(480, 800).in_region(R)` for each ordered pair A, B of 40 languages, with R as `CH` and as `DE`. That's 3,120 contexts.

**Right answer.** A few seconds. README.md says that leaving out copies "takes about as long" as a plain trim, except where copies have to stay, and here none does.

**What it did.** It kept the right files, but took **108 s**, where the plain trim took 1.0 s. With 80 contexts, one for each language and region, it took 3.7 s against 0.8 s. With all 3,120, but other contents in `*@480x800`, it took 1.1 s. So it takes both large files and a large fleet.

One name is enough to see it. Let `v;fr`, `v;fr-BE` and `v;fr@320x240` hold the same 20 MiB, and trim for 5,000 of `fr-BE@320x240` and one `fr@320x240`. That took 16 s, against 54 ms.

### For the owner to decide
These are allowed by the rules as they stand, but could hurt a user.
1. **Leaving out copies can change the text for a context that's outside the fleet, even if it only combines two that are in it.** `pin;fr` and `pin;fr-BE` hold `Code ?`, `pin;fr-CA` holds `NIP ?`, and the fleet is the two contexts `fr-BE` and `fr-CA`. A Canadian card in a Belgian terminal, `Context.parse("fr-CA").in_region("BE")`, asks for `fr-BE, fr-CA`. That reads `Code ?` before trimming and after a plain trim, but `NIP ?` once copies are left out. So a fleet has to list each pairing of card and terminal, which makes it large, as in the bug above.
2. **The open question in NOTES.md is real.** With those files and the contexts `fr-BE, fr-CA` and `fr-CA`, the copy `pin;fr-BE` stays, against the ticket's words. I think that keeping rule 5 is right. Rarely, two copies stay that could have gone together, though neither could go alone: 3 of 60,000 random names that were made to clash.
3. **Stating a region can make a file disappear.** With `help;fr/card` and an empty directory `help;fr-CH`, `fr` opens `help/card`, but `fr` in the region `CH` gets `:missing`. So a regional directory has to repeat every file.
4. **A size that's out of range panics in the caller, and can't be caught as a failure.** I saw that with `Volume.new(100)`, `resize(4095)`, `resize(1 << 32)` and `on_screen(0, 0)`, with the numbers read at run time. One might expect `TooSmall` from `resize(4095)`. README.md said that no call on a volume panics, and now gives this exception.
