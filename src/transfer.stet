// Transfers the contents of the files that a trim keeps to the trimmed volume's disk.

part proofs/transfer

import ./catalog { Named, items_of_names }
import ./disk { Disk }
import ./items { Item, files_are_apart, size_of_files, tagged }
import ./model { nodes_of }
import ./variant { files_are_in }

// Stores each file on another disk, and points its variant there.
pub fn transfer_files(edit names: List<Named>, source: Disk, edit disk: Disk) {
  spec was = old names
  proved require disk.contents_size == 0, size_of_files(items_of_names(names)) <= disk.gap_size()
  proved require every named in names { files_are_in(named.variants, source.file_area()) }
  claim is_filling(old disk, disk), have_same_labels(was, names)
  claim is_transfer(
    items_of_names(was),
    source.file_area(),
    items_of_names(names),
    disk.file_area(),
  )

  for i in 0..names.size {
    invariant have_same_labels(was[..i], names[..i]), names[i..] == was[i..]
    invariant is_transfer(
      items_of_names(was[..i]),
      source.file_area(),
      items_of_names(names[..i]),
      disk.file_area(),
    )

    spec done = names[..i]
    prove was == was[..i] + [was[i]] + was[i + 1..]
    proof start_is_smaller(
      items_of_names(was),
      items_of_names(was[..i]) + tagged(was[i].key, was[i].variants),
      items_of_names(was[i + 1..]),
    )
    transfer_variants(
      edit names[i],
      source,
      edit disk,
      proof_only(items_of_names(was[..i])),
      proof_only(items_of_names(done)),
    )
    prove names[..i + 1] == done + [names[i]], was[..i + 1] == was[..i] + [was[i]]
  }
}

// `sent` and `received` are the items that earlier calls have done, on each of the two disks.
fn transfer_variants(
  edit named: Named,
  source: Disk,
  edit disk: Disk,
  sent: ProofOnly<List<Item>>,
  received: ProofOnly<List<Item>>,
) {
  spec was = old named
  proved require is_transfer(sent, source.file_area(), received, disk.file_area())
  proved require disk.live_size() == disk.contents_size
  proved require size_of_files(tagged(named.key, named.variants)) <= disk.gap_size()
  proved require files_are_in(named.variants, source.file_area())
  claim is_filling(old disk, disk), has_same_labels(was, named)
  claim is_transfer(
    sent + tagged(was.key, was.variants),
    source.file_area(),
    received + tagged(was.key, named.variants),
    disk.file_area(),
  )

  for i in 0..named.variants.size {
    invariant named.variants[i..] == was.variants[i..]
    invariant is_transfer(
      sent + tagged(was.key, was.variants[..i]),
      source.file_area(),
      received + tagged(was.key, named.variants[..i]),
      disk.file_area(),
    )

    spec done = named.variants[..i]
    spec area = disk.file_area()
    spec own = tagged(was.key, was.variants)
    prove own[i].variant == named.variants[i], own[..i] == tagged(was.key, was.variants[..i])
    if named.variants[i].target is :file(extent) {
      named.variants[i].target = :file(disk.store(source.contents(extent)))
    }

    proof one_more_is_transferred(
      sent + tagged(was.key, was.variants[..i]),
      received + tagged(was.key, done),
      Item { key: was.key, variant: was.variants[i] },
      Item { key: was.key, variant: named.variants[i] },
      source.file_area(),
      area,
      disk.file_area(),
    )
  }
}
