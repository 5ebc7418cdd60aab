// The simulated disk, and its free space.
//
//   | header | directory blocks → |  gap  | ← file contents |
//
// Each file is one run of bytes, so a short prompt wastes nothing and a read needs no copy. Freeing
// a file leaves a hole, until `compact` joins the holes to the gap. Whatever is freed is zeroed, so
// that a removed file isn't shipped in an image.

pub const block_size = 4096

// The header takes a whole block, which keeps the others aligned.
pub const header_size = block_size

// Positions on the disk are stored in 32 bits.
pub type Capacity = Int where header_size <= it < 1 << 32

// A file's place. Counting back from the end of the disk lets the gap be resized without changing
// any directory. An empty file is always at distance 0.
pub data Extent { distance: u32, size: u32 }

pub type Disk {
  pub readonly bytes: List<u8>,
  pub readonly block_count: Size = 0,
  // The size of everything after the gap, including the holes.
  pub readonly contents_size: Size = 0,
  holes_size: Size = 0,
}

pub fn Disk.new(capacity: Capacity) -> Disk { Disk { bytes: List.filled(capacity, u8(0)) } }

// Adopts the bytes of an image, or returns none if its blocks don't fit. `adopt_files` comes next.
pub fn Disk.of_image(take bytes: List<u8>, block_count: u32) -> Disk? {
  if block_start(block_count) > try Capacity.of(bytes.size) { return none }
  Disk { bytes, block_count }
}

// Marks an image's files as in use. Returns false if they overlap each other or the blocks, or if
// the bytes that they leave free aren't all zeros, which means that something has been lost.
pub fn Disk.adopt_files(edit self, take files: List<Extent>) -> Bool {
  files.sort_by_int(file => Int(file.distance))
  for file in files {
    if file.size == 0 and file.distance != 0 { return false }
    hole_size = Size.of(Int(file.distance) - file.size - @contents_size) else return false
    if file.distance > @capacity() - @gap_start() { return false }
    if not is_zeroed(@bytes[@gap_end() - hole_size..@gap_end()]) { return false }
    @holes_size += hole_size
    @contents_size = file.distance
  }

  is_zeroed(@bytes[@gap_start()..@gap_end()])
}

// With no early exit, this loop is vectorized.
fn is_zeroed(bytes: [u8]) -> Bool {
  var bits = u8(0)
  for byte in bytes { bits |= byte }
  bits == 0
}

pub fn Disk.capacity(self) -> Size { @bytes.size }
pub fn Disk.gap_size(self) -> Size { @gap_end() - @gap_start() }
pub fn Disk.free_bytes(self) -> Size { @gap_size() + @holes_size }
pub fn Disk.used_bytes(self) -> Capacity { @capacity() - @free_bytes() }

fn Disk.gap_start(self) -> Int { block_start(@block_count) }
fn Disk.gap_end(self) -> Int { @bytes.size - @contents_size }
fn block_start(number: Int) -> Int { header_size + number * block_size }

pub fn Disk.block(self, number: Int) -> edit [u8] {
  require 0 <= number < @block_count

  @bytes[block_start(number)..block_start(number + 1)]
}

pub fn Disk.add_block(edit self) -> Size {
  require @gap_size() >= block_size

  @block_count += 1
  @block_count - 1
}

// Frees a block by moving the last one into its place.
pub fn Disk.swap_remove_block(edit self, number: Int) {
  require 0 <= number < @block_count

  last = @block_count - 1
  @bytes.copy_items(block_start(last), block_start(number), block_size)
  @block(last).fill(0)
  @block_count = last
}

pub fn Disk.contents(self, extent: Extent) -> edit [u8] {
  start = @bytes.size - extent.distance
  @bytes[start..start + extent.size]
}

// Where `store` would put a file of this size.
pub fn Disk.next_extent(self, size: Size) -> Extent {
  Extent { distance: if size == 0 { 0 } else { u32(@contents_size + size) }, size: u32(size) }
}

pub fn Disk.store(edit self, contents: [u8]) -> Extent {
  require contents.size <= @gap_size()

  extent = @next_extent(contents.size)
  @contents_size += contents.size
  @contents(extent).copy_from(contents)
  extent
}

pub fn Disk.free(edit self, extent: Extent) {
  @contents(extent).fill(0)
  @holes_size += extent.size
}

// Writes over the start of a file, and frees the rest of it.
pub fn Disk.overwrite(edit self, extent: Extent, contents: [u8]) -> Extent {
  require 0 < contents.size <= extent.size

  kept = Extent { distance: extent.distance, size: u32(contents.size) }
  @free(Extent { distance: extent.distance - kept.size, size: extent.size - kept.size })
  @contents(kept).copy_from(contents)
  kept
}

// Closes the holes, given every file on the disk. Returns each file's new distance by its old one.
pub fn Disk.compact(edit self, take files: List<Extent>) -> Map<u32, u32> {
  files.sort_by_int(file => Int(file.distance))
  old_gap_end = @gap_end()
  var distances = Map<u32, u32>()
  @contents_size = 0
  for file in files {
    moved = @next_extent(file.size)
    @bytes.copy_items(@bytes.size - file.distance, @bytes.size - moved.distance, file.size)
    @contents_size += file.size
    distances[file.distance] = moved.distance
  }

  @bytes[old_gap_end..old_gap_end + @holes_size].fill(0)
  @holes_size = 0
  distances
}

// Widens or narrows the gap.
pub fn Disk.resize(edit self, capacity: Capacity) {
  require capacity >= @capacity() - @gap_size()

  var bytes = List.filled(capacity, u8(0))
  bytes[..@gap_start()].copy_from(@bytes[..@gap_start()])
  bytes[capacity - @contents_size..].copy_from(@bytes[@gap_end()..])
  @bytes = bytes
}
