// One variant of a name, and the record that's stored for it beside that name. A name's records are
// in order of label. Numbers are big-endian, and a part that the label leaves out is all zeros.
//
//   3 bytes  the language, in lower case and padded with a zero
//   1 byte   'f' for a file or 'd' for a directory
//   4 bytes  the script, in lower case
//   4 bytes  the screen's width and then its height
//   8 bytes  a file's distance from the end of the disk and its size, or a directory's id and zeros

must only panic explicitly

import ./disk { Extent }
import ./label { Label }

pub const record_size = 20
pub const root: DirectoryId = 0

pub type DirectoryId = u32
pub type Target = file(Extent) | directory(DirectoryId)
pub data Variant { label: Label, target: Target }

// Returns the target of the record with exactly this label.
pub fn get(records: [u8], label: Label) -> Target? {
  position = count_before(records, label)
  if position == count(records) or label_at(records, position) != label { return none }
  variant_at(records, position).target
}

// Returns the records with this label's added or replaced, or left out if there's no target.
pub fn set(records: [u8], label: Label, target: Target?) -> List<u8> {
  start = count_before(records, label) * record_size
  end = if get(records, label) is none { start } else { start + record_size }
  var changed = copy records[..start]
  if target is some(present) {
    changed.extend(to_record(Variant { label, target: present }))
  }

  changed.extend(records[end..])
  changed
}

fn count_before(records: [u8], label: Label) -> Size {
  claim result <= count(records)

  var low = 0, high: Int = count(records)
  while low < high {
    middle = (low + high) / 2
    if label_at(records, middle) < label { low = middle + 1 } else { high = middle }
  }

  low
}

pub fn encode(variants: [Variant]) -> List<u8> {
  var records = List<u8>()
  for variant in variants { records.extend(to_record(variant)) }
  records
}

pub fn decode(records: [u8]) -> List<Variant> {
  List.filled_by(count(records), position => variant_at(records, position))
}

pub fn count(records: [u8]) -> Size { records.size / record_size }

pub fn label_at(records: [u8], position: Int) -> Label {
  require 0 <= position < count(records)

  record = record_at(records, position)
  Label {
    language: record.load_be32(0) & 0xffff_ff00,
    script: record.load_be32(4),
    width: record.load_be16(8),
    height: record.load_be16(10),
  }
}

pub fn variant_at(records: [u8], position: Int) -> Variant {
  require 0 <= position < count(records)

  record = record_at(records, position)
  target: Target = if record[3] == 'd' {
    :directory(record.load_be32(12))
  } else {
    :file(Extent { distance: record.load_be32(12), size: record.load_be32(16) })
  }

  Variant { label: label_at(records, position), target }
}

fn record_at(records: [u8], position: Int) -> [u8] {
  require 0 <= position < count(records)

  records[position * record_size..][..record_size]
}

fn to_record(variant: Variant) -> [u8; record_size] {
  var record = [u8(0); record_size]
  record.store_be32(0, variant.label.language)
  record.store_be32(4, variant.label.script)
  record.store_be16(8, variant.label.width)
  record.store_be16(10, variant.label.height)
  match variant.target {
    :file(extent) => {
      record[3] = 'f'
      record.store_be32(12, extent.distance)
      record.store_be32(16, extent.size)
    }
    :directory(id) => {
      record[3] = 'd'
      record.store_be32(12, id)
    }
  }

  record
}
