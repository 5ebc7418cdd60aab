# Notes

## Open questions
None.

## Rules that must always hold
1. I get the variant that best suits my preferences. Nothing that I open, list or pass through is for a language, script or region that I didn't ask for, or is labeled wider or taller than my screen.
2. The same preferences always select the same variant, in whatever order the variants were added. The regions in my preferences make no difference to a name that has none.
3. Only equal labels tie, and a variant that would create a tie is refused.
4. A listing shows exactly the names that I can open.
5. A refused change leaves the volume as it was. Resizing to less than a volume needs is always refused, and never panics.
6. A file and its label read back as they were written, whatever happens to other files, and also after saving and mounting. A damaged image is refused.
7. An image holds nothing of what was removed, replaced or trimmed away.
8. An image from before regions mounts, and gives the same answers. A volume that holds no region saves in that format, whatever it held before. The release from before regions refuses an image that has any.
9. Each step of a path takes one directory read, unless that name's variants don't fit in one block. 191 always fit.
10. I can always undo a removal straight away, by adding back what I removed. The one exception is a directory for which no id is left. An undo changes no other file, and unless I mounted in between, it takes about as long as any other add.
11. Trimming never changes what a context of the fleet reads. If I ask for copies to be left out, a file's label may change, but never its contents. A context outside the fleet is promised nothing.
12. Trimming only takes away. Every file that's kept has the same exact path and contents as in the volume that I trimmed, and leaving out copies never keeps more variants, or more bytes of contents, than a plain trim for the same fleet.
13. A trim's time doesn't grow as the files' sizes times the contexts, and its memory doesn't grow as the side-by-side directories times the contexts.

## Other rules
- Languages and scripts aren't checked against a registry, and no script is inferred from a language. A screen is never rotated.
- A stated region has no `-` or white space around it. The `BadLabel` for any other text holds that text.
- A context made from an empty list asks for `*`. Parsing an empty text is refused.
- A name is 1 to 255 bytes of UTF-8, has no `/` or `;`, and isn't `.` or `..`. Names are compared, and listed, by their bytes.
- A path may start with a slash. A doubled or trailing slash is refused.
- One name may be a file in some variants and a directory in others.
- A directory that a caller can open is listed, and survives trimming, even if nothing in it suits them.
- The original of a copy that's left out is kept, even if the copy's contexts then get another file with the same contents.
- If not all of a name's copies can be left out, those whose own contexts would read something else stay. Then any of those that no context needs after all is left out, one at a time and lowest label first.
- A removal is undone quickly only by the very next change, at the same exact path and as the same kind. A refused call isn't a change, but a resize is.
- `mount` refuses an image with a region that no label could have as `:bad_blocks`.
- Directory ids have 32 bits and only rise, so `add_directory` fails with `:out_of_ids` after about four billion, even if directories were removed.
