// One variant of a name, and the record that's stored for it beside that name. A name's records are
// in order of label. Numbers are big-endian, and a part that the label leaves out is all zeros.
//
//   3 bytes  the language, in lower case and padded with a zero
//   1 byte   'f' for a file or 'd' for a directory
//   4 bytes  the script, in lower case
//   4 bytes  the screen's width and then its height
//   8 bytes  a file's distance from the end of the disk and its size, or a directory's id and zeros
//
// A label with a region takes no more room. Its kind is 'F' or 'D', and the next 4 bytes hold the
// script in 20 bits and then the region in 12, as src/label.stet numbers them. So an image with no
// regions is just as it was before there were any, and that release refuses an image that has some,
// since it only mounts the kinds that it writes.

must only panic explicitly

import ./disk { Extent }
import ./label { Label, code_of_script, script_of_code }

pub const record_size = 20
pub const root: DirectoryId = 0

pub type DirectoryId = u32
pub type Target = file(Extent) | directory(DirectoryId)
pub data Variant { label: Label, target: Target }

// What some records say.
pub spec fn variants_in(records: [u8]) -> [Variant] {
  opaque

  claim result.size == records.size / record_size

  range_list(0, records.size / record_size)
    .map(i => from_record(records[i * record_size..(i + 1) * record_size]))
}

// A name's variants are in order of label, and no label comes twice.
pub spec fn labels_rise(variants: [Variant]) -> Bool {
  every j in 0..variants.size {
    every i in 0..j { variants[i].label < variants[j].label }
  }
}

// Whether each of the files among these lies in this area of a disk.
pub spec fn files_are_in(variants: [Variant], area: [u8]) -> Bool {
  every one in variants {
    if one.target is :file(extent) { extent.is_in(area) }
  }
}

// Whether `after` is `before` with this label's variant added, replaced or left out.
pub spec fn is_update(before: [Variant], after: [Variant], label: Label, target: Target?) -> Bool {
  (every one in before { one.label == label or after.has(one) })
    and (every one in after {
      if one.label == label { one.target == target } else { before.has(one) }
    })
    and (target is none or any one in after { one.label == label })
}

// Returns the target of the record with exactly this label.
pub fn get(records: [u8], label: Label) -> Target? {
  spec variants = variants_in(records)
  proved require labels_rise(variants)
  claim (result is none) == every one in variants { one.label != label }
  claim every one in variants {
    if one.label == label { result == one.target }
  }

  position = count_before(records, label)
  if position == count(records) or label_at(records, position) != label { return none }
  variant_at(records, position).target
}

// Returns the records with this label's added or replaced, or left out if there's no target.
pub fn set(records: [u8], label: Label, target: Target?) -> List<u8> {
  proved require records.size % record_size == 0, labels_rise(variants_in(records))
  claim result.size % record_size == 0, labels_rise(variants_in(result))
  claim is_update(variants_in(records), variants_in(result), label, target)
  claim -record_size <= result.size - records.size <= record_size
  claim if result.size > records.size {
    target is not none and every one in variants_in(records) { one.label != label }
  }

  claim if target is none and any one in variants_in(records) { one.label == label } {
    result.size < records.size
  }

  position = count_before(records, label)
  start = position * record_size
  end = if get(records, label) is none { start } else { start + record_size }
  var changed = copy records[..start]
  if target is some(present) {
    changed.extend(to_record(Variant { label, target: present }))
  }

  spec middle = changed[start..]
  changed.extend(records[end..])
  proof {
    variants_of_joined(records[..start], records[start..])
    variants_of_joined(records[..end], records[end..])
    variants_of_joined(records[..start], middle)
    variants_of_joined(records[..start] + middle, records[end..])
    spliced(variants_in(records), position, end / record_size, variants_in(middle), label, target)
  }

  prove variants_in(changed)
    == variants_in(records)[..position]
      + variants_in(middle)
      + variants_in(records)[end / record_size..]
  changed
}

proof fn spliced(
  all: [Variant],
  start: Int,
  end: Int,
  middle: [Variant],
  label: Label,
  target: Target?,
) {
  spec changed = all[..start] + middle + all[end..]

  require 0 <= start <= end <= all.size, labels_rise(all), middle.size <= 1
  require every i in 0..start { all[i].label < label }
  require every i in start..end { all[i].label == label }
  require every i in end..all.size { label < all[i].label }
  require every one in middle { one.label == label }, middle.first()?.target == target

  claim labels_rise(changed), is_update(all, changed, label, target)
}

pub proof fn variants_of_joined(first: [u8], second: [u8]) {
  require first.size % record_size == 0
  claim variants_in(first + second) == variants_in(first) + variants_in(second)
}

fn count_before(records: [u8], label: Label) -> Size {
  spec variants = variants_in(records)
  proved require labels_rise(variants)
  claim result <= count(records)
  claim every i in 0..variants.size { (variants[i].label < label) == (i < result) }

  var low = 0, high: Int = count(records)
  while low < high {
    invariant every i in high..variants.size { not variants[i].label < label }

    middle = (low + high) / 2
    if label_at(records, middle) < label { low = middle + 1 } else { high = middle }
  }

  low
}

pub fn encode(variants: [Variant]) -> List<u8> {
  claim result.size == variants.size * record_size, variants_in(result) == variants

  var records = List<u8>()
  for variant in variants {
    record = to_record(variant)
    records.extend(record)
  }

  records
}

pub fn decode(records: [u8]) -> List<Variant> {
  claim result == variants_in(records)

  List.filled_by(count(records), position => variant_at(records, position))
}

pub fn count(records: [u8]) -> Size { records.size / record_size }

pub fn label_at(records: [u8], position: Int) -> Label {
  require 0 <= position < count(records)
  claim result == variants_in(records)[position].label

  label_of(record_at(records, position))
}

pub fn variant_at(records: [u8], position: Int) -> Variant {
  require 0 <= position < count(records)
  claim result == variants_in(records)[position]

  from_record(record_at(records, position))
}

fn label_of(record: [u8]) -> Label {
  require record.size == record_size

  has_region = record[3] is 'F' | 'D'
  word = record.load_be32(4)
  Label {
    language: record.load_be32(0) & 0xffff_ff00,
    script: if has_region { word >> 12 } else { script_of_code(word) },
    region: if has_region { u16(word & 0xfff) } else { 0 },
    width: record.load_be16(8),
    height: record.load_be16(10),
  }
}

fn from_record(record: [u8]) -> Variant {
  require record.size == record_size

  target: Target = if record[3] is 'd' | 'D' {
    :directory(record.load_be32(12))
  } else {
    :file(Extent { distance: record.load_be32(12), size: record.load_be32(16) })
  }

  Variant { label: label_of(record), target }
}

fn record_at(records: [u8], position: Int) -> [u8] {
  require 0 <= position < count(records)

  records[position * record_size..][..record_size]
}

fn to_record(variant: Variant) -> [u8; record_size] {
  claim from_record(result) == variant
  claim variants_in(result) == [variant]

  // The release from before regions refuses any other kind.
  claim (result[3] is 'f' | 'd') == (variant.label.region == 0)

  label = variant.label
  has_region = label.region != 0
  var record = [u8(0); record_size]
  record.store_be32(0, label.language)
  record.store_be32(
    4,
    if has_region { (label.script << 12) | label.region } else { code_of_script(label.script) },
  )
  record.store_be16(8, label.width)
  record.store_be16(10, label.height)
  match variant.target {
    :file(extent) => {
      record[3] = if has_region { 'F' } else { 'f' }
      record.store_be32(12, extent.distance)
      record.store_be32(16, extent.size)
    }
    :directory(id) => {
      record[3] = if has_region { 'D' } else { 'd' }
      record.store_be32(12, id)
    }
  }

  record
}
