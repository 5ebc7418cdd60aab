# Reviews

## 2027-01-08, at 2a5f9b5

I found no wrong answer and no lost data. I found one bug of speed.

### What I tried
All of it went through an optimized program that imports the package.
- About 340,000 calls against a model of my own, written from README.md: changes, resizes, mounts, lookups with `on_screen` and `in_region` in either order, and 3,000 trims that leave out copies. Every context read the same contents. Where there was no clash with rule 5, the result was exactly the ticket's.
- Odd labels, regions and paths, names of 255 bytes, and empty files and fleets.
- Images that were cut short, doubled or had a bit flipped, which were all refused, and 3,000 that were forged with a good checksum. The 300 of those that mounted could be trimmed, changed and mounted again. Removed and replaced contents weren't in the image.
- A full volume of 4 GiB less a byte, 200,000 directories, and a path of 4,000 steps.
- The times of both kinds of trim, with up to 15,000 contexts and 250 regions.

### Bug: leaving out copies can take 100 times as long as a plain trim, though no copy stays
**Input.** There are 500 pictures of 1,536,000 bytes (480 × 800 × 4). Each has the variants `*`, `*-CH` and `*@480x800`, with the same contents. The fleet has `Context.parse("A, B").on_screen(480, 800).in_region(R)` for each ordered pair A, B of 40 languages, with R as `CH` and as `DE`. That's 3,120 contexts.

**Right answer.** A few seconds. README.md says that leaving out copies "takes about as long" as a plain trim, except where copies have to stay, and here none does.

**What it did.** It kept the right files, but took **108 s**, where the plain trim took 1.0 s. With 80 contexts, one for each language and region, it took 3.7 s against 0.8 s. With all 3,120, but other contents in `*@480x800`, it took 1.1 s. So it takes both large files and a large fleet.

One name is enough to see it. Let `v;fr`, `v;fr-BE` and `v;fr@320x240` hold the same 20 MiB, and trim for 5,000 of `fr-BE@320x240` and one `fr@320x240`. That took 16 s, against 54 ms.

### For the owner to decide
These are allowed by the rules as they stand, but could hurt a user.
1. **Leaving out copies can change the text for a context that's outside the fleet, even if it only combines two that are in it.** `pin;fr` and `pin;fr-BE` hold `Code ?`, `pin;fr-CA` holds `NIP ?`, and the fleet is the two contexts `fr-BE` and `fr-CA`. A Canadian card in a Belgian terminal, `Context.parse("fr-CA").in_region("BE")`, asks for `fr-BE, fr-CA`. That reads `Code ?` before trimming and after a plain trim, but `NIP ?` once copies are left out. So a fleet has to list each pairing of card and terminal, which makes it large, as in the bug above.
2. **The open question in NOTES.md is real.** With those files and the contexts `fr-BE, fr-CA` and `fr-CA`, the copy `pin;fr-BE` stays, against the ticket's words. I think that keeping rule 5 is right. Rarely, two copies stay that could have gone together, though neither could go alone: 3 of 60,000 random names that were made to clash.
3. **Stating a region can make a file disappear.** With `help;fr/card` and an empty directory `help;fr-CH`, `fr` opens `help/card`, but `fr` in the region `CH` gets `:missing`. So a regional directory has to repeat every file.
4. **A size that's out of range panics in the caller, and can't be caught as a failure.** I saw that with `Volume.new(100)`, `resize(4095)`, `resize(1 << 32)` and `on_screen(0, 0)`, with the numbers read at run time. One might expect `TooSmall` from `resize(4095)`. README.md said that no call on a volume panics, and now gives this exception.

## 2027-01-08, second review, at 8255b73

I found no new bug. The slow trim above is still there: its case of one name took 4.6 s, against 9 ms.

### What I tried
I looked where the first review didn't, through optimized programs that import the package.
- **Earlier releases.** 600 volumes were passed back and forth as images between today's code and three commits from before regions (529f2bf, 7724bf8 and 96be077), through 2.3 million attempted changes, with crowded names and full volumes. Every image with no region mounted in all four, with the same answers, even if it had held regions before. The three refused every image that had one.
- **Trimming again.** 2,000 random volumes were trimmed with copies left out, twice, and then plainly, with a mount after each. The contexts that I sampled read the same contents throughout. Shuffling and doubling the fleet gave the same image, byte for byte, and it was never larger than a plain trim's.
- **Use from another program.** README.md's two examples and the demo print what they should. `stet release` and `stet prove deps` pass in a program that imports the package. I also tried 64 tasks that read and trim one volume, changing a copy of a volume, and an image stored inside another. The compiler refuses to change a volume while contents that were read from it are in use.
- **Time and memory.** Fleets that pair cards with terminals, where many copies have to stay and the files are small, took at most 2.2 times as long as a plain trim. I also tried many directories with a large fleet, updates to a full volume, and removing a million names.

### For the owner to decide
These break no rule, but could hurt a user. The numbers go on from those above.

5. **Leaving out copies can save nothing for a fleet that lists each pairing of card and terminal, as point 1 advises.** Take the ticket's case 6, but give `es-001` other contents in each name. For the 20 contexts `es-001` to `es-020`, 4,000 files stay, in 0.9 MB. For the 400 contexts `Context.parse("es-A").in_region("B")`, with A and B from `001` to `020`, all 40,000 stay, in 8.9 MB, just as in a plain trim. One region that differs holds back every other region's copy, and nothing tells the caller. That follows from rule 5, so it belongs with the open question in NOTES.md: for such a fleet, a copy that stays is the usual case.
6. **A trim can need a thousand times the volume's size in memory.** A root has 50,000 directories, such as one for each merchant, and each holds one file of 30 bytes. That's 5.5 MB in use. A plain trim for 15,000 contexts took **5.8 GB**, and 17 s. With a file in place of each directory, and all the files in the root, it took 42 MB, and 13 s. It grows by about 8 bytes for each directory and context, so 20,000 directories and 3,120 contexts took 490 MB. README.md warns only of the time. I didn't push it until memory ran out.
7. **On a trimmed volume, removing a file and adding it back compacts the whole volume each time.** README.md says to leave spare room, but a trimmed volume has none. On a full volume of 320,000 files of 200 bytes, removing and adding 2,000 of them, one by one and at the same size, took 45 s. `replace_file` did the same job in 3 ms.
