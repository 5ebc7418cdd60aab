// An image is a copy of the disk with its header filled in. Numbers are big-endian.
//
//   8 bytes  "variant1"
//   4 bytes  the CRC-32C of the rest of the image
//   4 bytes  the number of directory blocks
//   the rest of the header's block is zeros
//
// Mounting works out everything else from the blocks. Anyone can make a checksum match, so it also
// checks all that the rest of the package takes for granted.

must only panic explicitly

import crc
import ./catalog { Catalog, items_of_names, names_have_the_items }
import ./disk { Disk, header_size, is_zeroed }
import ./items { Item }
import ./label { Label }
import ./model
import ./path { is_allowed_name, is_name }
import ./variant { DirectoryId, root }

const magic = "variant1"
const checksum_at = 8
const block_count_at = 12
const padding_at = 16

pub table BadImage | message: Str {
  not_an_image     | "this isn't the image of a volume"
  bad_checksum     | "the image doesn't match its checksum"
  bad_blocks       | "the image's directory blocks are malformed"
  bad_tree         | "the image's directories don't form a tree"
  bad_files        | "the image's files overlap, or aren't where its directories say"
}

BadImage is Shown {
  fn text(self) -> Text { @message }
}

pub spec fn is_image_of(bytes: [u8], disk: Disk) -> Bool {
  bytes.size == disk.bytes.size
    and bytes.size >= header_size
    and bytes[block_count_at..block_count_at + 4].load_be32(0) == disk.block_count
    and every i in header_size..bytes.size { bytes[i] == disk.bytes[i] }
}

pub fn of_disk(disk: Disk) -> List<u8> {
  claim is_image_of(result, disk)

  var bytes = copy disk.bytes
  bytes[..checksum_at].copy_from(magic)
  bytes.store_be32(block_count_at, u32(disk.block_count))
  bytes.store_be32(checksum_at, checksum(bytes))
  bytes
}

// Returns an image's catalog, and its highest directory id.
pub fn mount(take bytes: List<u8>) -> (Catalog, DirectoryId) fails BadImage {
  claim never panics
  claim terminates
  claim if succeeds { is_image_of(bytes, result.0.disk) }
  claim if succeeds {
    result.0.is_sound()
      and model.has_allowed_names(result.0.nodes())
      and model.is_tree(result.0.nodes(), result.1)
  }

  if bytes.size < header_size or not bytes.starts_with(magic) { fail :not_an_image }
  if bytes.load_be32(checksum_at) != checksum(bytes) { fail :bad_checksum }
  if not is_zeroed(bytes[padding_at..header_size]) { fail :not_an_image }
  block_count = bytes.load_be32(block_count_at)
  disk = Disk.of_image(bytes, block_count) else fail :bad_blocks
  var catalog = Catalog.of_disk(disk) else fail :bad_blocks
  if not has_valid_entries(catalog) { fail :bad_blocks }
  last_directory = last_directory_of_tree(catalog) else fail :bad_tree
  if not catalog.disk.adopt_files(catalog.files()) { fail :bad_files }
  proof items.files_are_listed(catalog.items(), catalog.disk.file_area())
  proof model.tree_of_items(catalog.items(), catalog.disk.file_area(), last_directory)
  (catalog, last_directory)
}

fn checksum(bytes: [u8]) -> u32 {
  require bytes.size >= header_size

  crc.crc32c(0, bytes[block_count_at..])
}

// Whether each name, label and record is one that this package could have written.
fn has_valid_entries(catalog: Catalog) -> Bool {
  proved require catalog.is_valid()
  claim if result {
    every item in catalog.items() { is_utf8(item.key.name) and is_allowed_name(item.key.name) }
  }

  var labels = Set<Label>()
  for entry in catalog.entries() {
    name = entry.key.name.utf8() else return false
    variants = variant.decode(entry.records)
    if not is_name(name) or variant.encode(variants) != entry.records { return false }
    for stored in variants { labels.add(stored.label) }
  }

  labels.all(label => label == (Label.parse("{label}") catch _ { return false }))
}

// Returns none if a directory is reached twice, or has entries and isn't reached at all.
fn last_directory_of_tree(catalog: Catalog) -> DirectoryId? {
  proved require catalog.is_valid()
  claim if result is some(last) {
    model.has_one_parent_each(catalog.items()) and model.ids_are_at_most(catalog.items(), last)
  }

  var reached = Set.of([root]), pending: List<DirectoryId> = [root]
  spec var seen: [Item] = []
  while pending.pop() is some(directory) {
    decreases 2 * ((1 << 32) - reached.size) + pending.size
    invariant reached.has(root), lead_into(seen, reached)
    invariant every item in catalog.items() {
      not reached.has(item.key.directory) or pending.has(item.key.directory) or seen.has(item)
    }

    names = catalog.names(directory)
    spec earlier = seen
    spec surplus = pending.size - reached.size
    spec reached_before = reached.size
    for i, named in names {
      invariant reached.has(root),
        lead_into(seen, reached),
        seen == earlier + items_of_names(names[..i])
      invariant every item in catalog.items() {
        not reached.has(item.key.directory)
          or pending.has(item.key.directory)
          or earlier.has(item)
          or item.key.directory == directory
      }

      for j, stored in named.variants {
        invariant pending.size - reached.size == surplus, reached.size >= reached_before
        invariant reached.has(root), lead_into(seen, reached)
        invariant seen
          == earlier + items_of_names(names[..i]) + items.tagged(named.key, named.variants[..j])
        invariant every item in catalog.items() {
          not reached.has(item.key.directory)
            or pending.has(item.key.directory)
            or earlier.has(item)
            or item.key.directory == directory
        }

        spec seen = seen + [Item { key: named.key, variant: stored }]
        :directory(child) = stored.target else continue
        if not reached.add(child) { return none }
        pending.push(child)
      }
    }

    proof names_have_the_items(catalog.items(), directory, names)
  }

  if not catalog.entries().all(entry => reached.has(entry.key.directory)) { return none }
  reached.keys().max()
}

// Whether the items lead to different directories, which have all been reached.
spec fn lead_into(seen: [Item], reached: Set<DirectoryId>) -> Bool {
  model.has_one_parent_each(seen) and every item in seen {
    if item.variant.target is :directory(id) { reached.has(id) }
  }
}
