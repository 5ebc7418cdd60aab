# Notes

## Open questions
None.

## Rules that must always hold
1. I get the variant that best suits my preferences, and never one in a language or script that I didn't ask for, or too large for my screen. Once I've stated my screen, nothing that I open or list is labeled wider or taller than it.
2. The same preferences always select the same variant, in whatever order the variants were added.
3. A variant that would create a tie is refused, and a refused change leaves the volume as it was.
4. A listing shows exactly the names that I can open.
5. Trimming never changes what a retained context reads. If I ask for copies to be left out, a file's label may change, but never its contents, so a copy stays where leaving it out would change them. A context outside the fleet is promised nothing.
6. A file reads back as it was written, whatever happens to other files, and a damaged image is refused.
7. Each step of a path takes one directory read, unless that name's variants don't fit in one block. 191 always fit, with or without regions.
8. I can always undo a removal straight away, by adding back what I removed. The one exception is a directory for which no id is left. An undo changes no other file and leaves nothing of the old contents in an image. Unless I mounted in between, it takes about as long as any other add.
9. I never open or list a variant for a region that isn't in my preferences, and never pass through such a directory.
10. Where none of a name's variants has a region, I get just what I'd get with the regions left out of my preferences, as I did before there were regions.
11. Only equal labels tie, and every region reads back as written after saving and mounting.
12. An image from before regions still mounts, and gives the same answers. A volume that holds no region saves in that format, whatever it held before. The release from before regions refuses an image that has any.
13. Leaving out copies never keeps more variants, or more bytes of contents, than a plain trim for the same fleet.
14. Every file in a trimmed volume is in the volume that I trimmed, at the same exact path and with the same contents.
15. A trim's time doesn't grow as the files' sizes times the contexts, and its memory doesn't grow as the side-by-side directories times the contexts.
16. Resizing to less than a volume needs is always refused, and never panics.

## Other rules
- A language is 2 or 3 letters and a script is 4, in either case. They aren't checked against a registry, and no script is inferred from a language. A screen's sides are 1 to 65,535 pixels, and are never rotated.
- A stated region is the region alone, in either case, with no `-` or white space around it. Any other text fails with a `BadLabel` that holds it.
- `mount` refuses an image with a region that no label could have, as `:bad_blocks`.
- A context made from an empty list asks for `*`. Parsing an empty text is refused.
- A name is 1 to 255 bytes of UTF-8, has no `/` or `;`, and isn't `.` or `..`. Names are compared, and listed, by their bytes.
- A path may start with a slash. A doubled or trailing slash is refused.
- One name may be a file in some variants and a directory in others.
- A directory that a caller can open is listed, and survives trimming, even if nothing in it suits them.
- When copies are left out, a context may get a variant other than its copy's original, if that's a file with the same contents and suits it better. The original is still kept.
- If not all of a name's copies can be left out, those whose own contexts would read something else stay. Then any of those that no context needs after all is left out, one at a time and lowest label first. The order of the fleet doesn't matter, and the result isn't always the smallest possible.
- A removal is undone quickly only by the very next change, at the same exact path and as the same kind. A refused call isn't a change, but a resize is.
- An image holds nothing of what was removed, replaced or trimmed away.
- An image's padding and free space are zeros, and `mount` refuses one where they aren't.
- Directory ids have 32 bits and only rise, so `add_directory` fails with `:out_of_ids` after about four billion.
- The slow, extreme volumes that README.md describes may stay slow.
