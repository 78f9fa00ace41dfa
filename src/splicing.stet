// Puts new bytes in some places of a file, and leaves the rest as it is.

// New bytes for file[start..end].
pub data Replacement { start: Size, end: Size, text: List<u8> }

// Whether `after` is `before` with new bytes in each of these places, and all else as it was.
pub spec fn is_spliced(before: [u8], replacements: [Replacement], after: [u8]) -> Bool {
  opaque
  any in_order: List<Replacement> {
    is_permutation(in_order, replacements)
      and (every at in 1..in_order.size { in_order[at - 1].end <= in_order[at].start })
      and after == swapped(before, in_order)
  }
}

// The file with each place swapped for its new bytes, from the last back. It's only that if the
// places are in order, and don't overlap.
spec fn swapped(file: [u8], replacements: [Replacement]) -> [u8] {
  last = replacements.last() else return file
  if not last.start <= last.end <= file.size { return [] }
  swapped(file[..last.start], replacements[..replacements.size - 1]) + last.text + file[last.end..]
}

// Makes these replacements in the file, and keeps all its other bytes.
pub fn splice(file: [u8], replacements: [Replacement]) -> List<u8> {
  require replacements.all(each => each.start <= each.end <= file.size)
  claim is_spliced(file, replacements, result)

  in_order = replacements.sorted_by(each => each.start)
  var replaced = List<u8>(), done = 0
  for at, replacement in in_order {
    invariant 0 <= done <= file.size and (at == 0 or done == in_order[at - 1].end)
    invariant every later in 1..at { in_order[later - 1].end <= in_order[later].start }
    invariant every end in done..=file.size {
      swapped(file[..end], in_order[..at]) == replaced + file[done..end]
    }

    replaced.extend(file[done..replacement.start])
    replaced.extend(replacement.text)
    done = replacement.end
  }

  replaced.extend(file[done..])
  replaced
}
