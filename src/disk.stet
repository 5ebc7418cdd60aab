// The simulated disk, and its free space.
//
//   | header | directory blocks → |  gap  | ← file contents |
//
// Each file is one run of bytes, so a short prompt wastes nothing and a read needs no copy. Freeing
// a file leaves a hole, until `store` is told to use it or `compact` joins the holes to the gap.
// Whatever is freed is zeroed, so that a removed file isn't shipped in an image.

must only panic explicitly

pub const block_size = 4096

// The header takes a whole block, which keeps the others aligned.
pub const header_size = block_size

// Positions on the disk are stored in 32 bits.
pub type Capacity = Int where header_size <= it < 1 << 32

// A file's place. Counting back from the end of the disk lets the gap be resized without changing
// any directory.
pub data Extent { distance: u32, size: u32 }

// An empty file is always at distance 0, wherever it was stored.
pub fn Extent.new(distance: u32, size: u32) -> Extent {
  Extent { distance: if size == 0 { 0 } else { distance }, size }
}

// Where a file's contents are to be stored: at the end of the gap, at the start of a hole that
// `free` left, or over the start of an old file, the rest of which is freed.
pub type Site = gap | hole(Extent) | over(Extent)

// The size of the file that storing here replaces.
pub spec fn Site.replaced_size(self) -> Int {
  if self is :over(file) { Int(file.size) } else { 0 }
}

// Whether a file is clear of whatever is stored here.
pub spec fn Site.is_apart_from(self, file: Extent) -> Bool {
  match self {
    :gap => true
    :hole(extent) | :over(extent) => file.is_apart_from(extent)
  }
}

pub type Disk {
  pub readonly bytes: List<u8>,
  pub readonly block_count: Size = 0,
  // The size of everything after the gap, including the holes.
  pub readonly contents_size: Size = 0,
  holes_size: Size = 0,
}
  claim header_size + @block_count * block_size + @contents_size <= @bytes.size < 1 << 32
  claim @holes_size <= @contents_size

// What each directory block holds, by number.
pub spec fn Disk.blocks(self) -> [[u8]] { blocks_in(@bytes, @block_count) }

spec fn blocks_in(bytes: [u8], count: Int) -> [[u8]] {
  opaque

  claim if count >= 0 { result.size == count }

  range_list(0, count).map(number => {
    start = header_size + number * block_size
    if 0 <= start <= bytes.size - block_size { bytes[start..start + block_size] } else { [] }
  })
}

// Everything after the gap.
pub spec fn Disk.file_area(self) -> [u8] { @bytes[max(0, @bytes.size - @contents_size)..] }

// How much of that is in use.
pub spec fn Disk.live_size(self) -> Int { @contents_size - @holes_size }

// Whether only the blocks may differ.
pub spec fn Disk.has_files_of(self, other: Disk) -> Bool {
  @file_area() == other.file_area()
    and @contents_size == other.contents_size
    and @live_size() == other.live_size()
    and @capacity() == other.capacity()
}

// Whether only the files may differ.
pub spec fn Disk.has_blocks_of(self, other: Disk) -> Bool {
  @blocks() == other.blocks()
    and @block_count == other.block_count
    and @capacity() == other.capacity()
}

pub spec fn total_size(files: [Extent]) -> Int { files.sum(file => Int(file.size)) }

pub spec fn Extent.is_in(self, area: [u8]) -> Bool {
  @size <= @distance <= area.size and (@size > 0 or @distance == 0)
}

pub spec fn Extent.bytes_in(self, area: [u8]) -> [u8] {
  if @is_in(area) { area[area.size - @distance..area.size - @distance + @size] } else { [] }
}

pub spec fn Extent.is_apart_from(self, other: Extent) -> Bool {
  @distance + other.size <= other.distance or other.distance + @size <= @distance
}

// Whether the files are all in the area, and no two overlap.
pub spec fn are_laid_out(files: [Extent], area: [u8]) -> Bool {
  (every file in files { file.is_in(area) }) and every j in 0..files.size {
    every i in 0..j { files[i].is_apart_from(files[j]) }
  }
}

// Whether every file that doesn't overlap `changed` has the same bytes in both areas.
pub spec fn keeps_others(before: [u8], after: [u8], changed: Extent) -> Bool {
  every other: Extent {
    if other.is_in(before) and other.is_apart_from(changed) {
      other.is_in(after) and other.bytes_in(after) == other.bytes_in(before)
    }
  }
}

// Whether the disks differ at most in their headers, and in what they count as holes.
pub spec fn Disk.has_bytes_of(self, other: Disk) -> Bool {
  @block_count == other.block_count
    and @bytes.size == other.bytes.size
    and every i in header_size..@bytes.size { @bytes[i] == other.bytes[i] }
}

pub proof fn same_bytes_read_the_same(first: Disk, second: Disk) {
  require first.has_bytes_of(second)
  claim first.blocks() == second.blocks()
  claim every file: Extent {
    if file.is_in(first.file_area()) and file.is_in(second.file_area()) {
      file.bytes_in(first.file_area()) == file.bytes_in(second.file_area())
    }
  }
}

pub fn Disk.new(capacity: Capacity) -> Disk {
  claim result.block_count == 0, result.contents_size == 0, result.capacity() == capacity

  Disk { bytes: List.filled(capacity, u8(0)) }
}

// Adopts the bytes of an image, or returns none if its blocks don't fit. `adopt_files` comes next.
pub fn Disk.of_image(take bytes: List<u8>, block_count: u32) -> Disk? {
  claim if result is some(disk) {
    disk.bytes == bytes and disk.block_count == block_count and disk.contents_size == 0
  }

  if block_start(block_count) > try Capacity.of(bytes.size) { return none }
  Disk { bytes, block_count }
}

// Marks an image's files as in use. Returns false if they overlap each other or the blocks, or if
// the bytes that they leave free aren't all zeros, which means that something has been lost.
pub fn Disk.adopt_files(edit self, take files: List<Extent>) -> Bool {
  claim @has_blocks_of(old self), @bytes == old @bytes
  claim if result {
    are_laid_out(files, @file_area()) and @live_size() == (old self).live_size() + total_size(files)
  }

  files.sort_by_int(file => Int(file.distance))
  for done, file in files {
    invariant are_laid_out(files[..done], @file_area())
    invariant @live_size() == (old self).live_size() + total_size(files[..done])

    if file.size == 0 and file.distance != 0 { return false }
    hole_size = Size.of(Int(file.distance) - file.size - @contents_size) else return false
    if file.distance > @capacity() - @gap_start() { return false }
    if not is_zeroed(@bytes[@gap_end() - hole_size..@gap_end()]) { return false }
    @holes_size += hole_size
    @contents_size = file.distance
  }

  proof permutation_all_pairs(files, old files, (a, b) => a.is_apart_from(b))
  is_zeroed(@bytes[@gap_start()..@gap_end()])
}

// With no early exit, this loop is vectorized.
pub fn is_zeroed(bytes: [u8]) -> Bool {
  claim result == every byte in bytes { byte == 0 }

  var bits = u8(0)
  for byte in bytes { bits |= byte }
  bits == 0
}

pub fn Disk.capacity(self) -> Size { @bytes.size }
pub fn Disk.gap_size(self) -> Size { @gap_end() - @gap_start() }
pub fn Disk.free_bytes(self) -> Size { @gap_size() + @holes_size }
pub fn Disk.used_bytes(self) -> Capacity { @capacity() - @free_bytes() }

fn Disk.gap_start(self) -> Int { block_start(@block_count) }
fn Disk.gap_end(self) -> Int { @bytes.size - @contents_size }

fn block_start(number: Int) -> Int {
  require 0 <= number < 1 << 32

  header_size + number * block_size
}

pub fn Disk.block(self, number: Int) -> [u8] {
  require 0 <= number < @block_count
  claim result == @blocks()[number]

  @bytes[block_start(number)..block_start(number + 1)]
}

pub fn Disk.write_block(edit self, number: Int, bytes: [u8]) {
  require 0 <= number < @block_count, bytes.size == block_size
  claim @blocks() == (old self).blocks().with_item_at(number, bytes)
  claim @has_files_of(old self)

  @bytes[block_start(number)..block_start(number + 1)].copy_from(bytes)
}

pub fn Disk.add_block(edit self) -> Size {
  require @gap_size() >= block_size
  claim result == old @block_count, @block_count == result + 1
  claim @blocks()[..result] == (old self).blocks(), @has_files_of(old self)

  @block_count += 1
  @block_count - 1
}

// Frees a block by moving the last one into its place.
pub fn Disk.swap_remove_block(edit self, number: Int) {
  spec before = (old self).blocks()
  require 0 <= number < @block_count
  claim @block_count == old @block_count - 1, @has_files_of(old self)
  claim every i in 0..@block_count {
    @blocks()[i] == before[if i == number { @block_count } else { i }]
  }

  last = @block_count - 1
  @bytes.copy_items(block_start(last), block_start(number), block_size)
  @bytes[block_start(last)..block_start(last + 1)].fill(0)
  @block_count = last
}

pub fn Disk.contents(self, extent: Extent) -> [u8] {
  require extent.size <= extent.distance <= @contents_size
  claim result == extent.bytes_in(@file_area())

  @bytes[@start_of(extent)..][..extent.size]
}

fn Disk.start_of(self, extent: Extent) -> Int { @bytes.size - extent.distance }

// Whether the site is on this disk, and contents of this size fit there.
pub fn Disk.can_store(self, size: Int, site: Site) -> Bool {
  match site {
    :gap => size <= @gap_size()
    :hole(hole) => size <= hole.size <= hole.distance <= @contents_size and hole.size <= @holes_size
    :over(file) => size <= file.size <= file.distance <= @contents_size
      and file.size <= @contents_size - @holes_size
  }
}

pub fn Disk.store(edit self, contents: [u8], site: Site = :gap) -> Extent {
  spec before = (old self).file_area()
  require @can_store(contents.size, site)
  claim @has_blocks_of(old self)
  claim @live_size() == (old self).live_size() - site.replaced_size() + contents.size
  claim @contents_size == old @contents_size + if site is :gap { contents.size } else { 0 }
  claim result.size == contents.size
  claim if site is :hole(start) | :over(start) {
    result.size == 0 or result.distance == start.distance
  }

  claim result.is_in(@file_area()), result.bytes_in(@file_area()) == contents
  claim every other: Extent {
    if other.is_in(before) and site.is_apart_from(other) {
      other.is_apart_from(result)
        and other.is_in(@file_area())
        and other.bytes_in(@file_area()) == other.bytes_in(before)
    }
  }

  extent = @allocate(u32(contents.size), site)
  @bytes[@start_of(extent)..][..extent.size].copy_from(contents)
  extent
}

// Counts this many of a site's bytes as in use, and returns their place.
fn Disk.allocate(edit self, size: u32, site: Site) -> Extent {
  require @can_store(size, site)

  match site {
    :gap => {
      @contents_size += size
      Extent.new(u32(@contents_size), size)
    }
    :hole(hole) => {
      @holes_size -= size
      Extent.new(hole.distance, size)
    }
    :over(file) => {
      @free(Extent.new(file.distance - size, file.size - size))
      Extent.new(file.distance, size)
    }
  }
}

pub fn Disk.free(edit self, extent: Extent) {
  require extent.size <= extent.distance <= @contents_size
  require extent.size <= @contents_size - @holes_size
  claim @has_blocks_of(old self), @contents_size == old @contents_size
  claim @live_size() == (old self).live_size() - extent.size
  claim keeps_others((old self).file_area(), @file_area(), extent)

  @bytes[@start_of(extent)..][..extent.size].fill(0)
  @holes_size += extent.size
}

// Where a file is after `compact`.
pub spec fn Extent.moved_by(self, distances: Map<u32, u32>) -> Extent {
  Extent { distance: distances.get(@distance) else 0, size: @size }
}

// Whether the files have the same bytes in their new places, and still don't overlap.
pub spec fn are_moved(
  files: [Extent],
  distances: Map<u32, u32>,
  before: [u8],
  after: [u8],
) -> Bool {
  every file in files {
    moved = file.moved_by(distances)
    distances.has(file.distance)
      and moved.is_in(after)
      and moved.bytes_in(after) == file.bytes_in(before)
      and every other in files {
        if file.is_apart_from(other) { moved.is_apart_from(other.moved_by(distances)) }
      }
  }
}

// Closes the holes, given every file on the disk. Returns each file's new distance by its old one.
pub fn Disk.compact(edit self, take files: List<Extent>) -> Map<u32, u32> {
  spec before = (old self).file_area()
  proved require are_laid_out(files, before)
  claim @has_blocks_of(old self),
    @contents_size == total_size(files),
    @live_size() == @contents_size
  claim are_moved(files, result, before, @file_area())

  files.sort_by_int(file => Int(file.distance))
  proof permutation_all_pairs(old files, files, (a, b) => a.is_apart_from(b))
  prove are_laid_out(files, before)
  old_gap_end = @gap_end()
  var distances = Map<u32, u32>()
  @contents_size = 0
  @holes_size = 0
  for done, file in files {
    invariant @block_count == old @block_count, @bytes.size == old @bytes.size, @holes_size == 0
    invariant @contents_size <= if done == 0 { 0 } else { Int(files[done - 1].distance) }
    invariant @contents_size <= old @contents_size, @contents_size == total_size(files[..done])
    invariant @bytes[..@bytes.size - @contents_size] == (old @bytes)[..@bytes.size - @contents_size]
    invariant are_moved(files[..done], distances, before, @file_area())

    moved = @allocate(file.size, :gap)
    @bytes.copy_items(@start_of(file), @start_of(moved), file.size)
    distances[file.distance] = moved.distance
  }

  @bytes[old_gap_end..@gap_end()].fill(0)
  distances
}

// Widens or narrows the gap.
pub fn Disk.resize(edit self, capacity: Capacity) {
  require capacity >= @capacity() - @gap_size()
  claim @blocks() == (old self).blocks(), @file_area() == (old self).file_area()
  claim @capacity() == capacity, @live_size() == (old self).live_size()

  var bytes = List.filled(capacity, u8(0))
  bytes[..@gap_start()].copy_from(@bytes[..@gap_start()])
  bytes[capacity - @contents_size..].copy_from(@bytes[@gap_end()..])
  @bytes = bytes
}
