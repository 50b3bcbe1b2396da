// Lemmas for finding a name or a copyright line in a page.
part of documents

proof fn entry_has_all(credit: Credit) {
  claim entry(credit).contains(credit.name)
  claim every line in credit.copyrights { entry(credit).contains(line) }

  heading = "\n{credit.name}\n".bytes
  lines = credit.copyrights.flat_map(line => "  {line}\n".bytes)
  licenses =
    credit.terms.flat_map(terms => "  License: {terms.name} (text {terms.text_at + 1})\n".bytes)
  middle_appears("\n", credit.name, "\n")
  still_appears("", heading, lines + licenses, credit.name)
  prove every line in credit.copyrights { entry(credit).contains(line) } by {
    middle_appears("  ", line, "\n")
    piece_appears(credit.copyrights, line, each => "  {each}\n".bytes)
    appears_within(lines, "  {line}\n", line)
    still_appears(heading, lines, licenses, line)
  }
}

proof fn middle_appears(front: [u8], middle: [u8], back: [u8]) {
  claim (front + middle + back).contains(middle)

  prove appears_at(front + middle + back, middle, front.size)
}

proof fn appears_within(outer: [u8], middle: [u8], inner: [u8]) {
  require outer.contains(middle) and middle.contains(inner)
  claim outer.contains(inner)

  prove every i in 0..outer.size + 1 {
    every j in 0..middle.size + 1 {
      if appears_at(outer, middle, i) and appears_at(middle, inner, j) {
        appears_at(outer, inner, i + j)
      }
    }
  }
}

proof fn still_appears(front: [u8], middle: [u8], back: [u8], inner: [u8]) {
  require middle.contains(inner)
  claim (front + middle + back).contains(inner)

  middle_appears(front, middle, back)
  appears_within(front + middle + back, middle, inner)
}

proof fn piece_appears<T: Exact>(items: [T], item: T, piece: fn(T) -> List<u8>) {
  require any each in items { identical(each, item) }
  claim items.flat_map(piece).contains(piece(item))

  if items.find_where(each => identical(each, item)) is some(at) {
    prove identical(items, items[..at] + [item] + items[at + 1..])
    flat_map_join(items[..at], [item], piece)
    flat_map_join(items[..at] + [item], items[at + 1..], piece)
    middle_appears(items[..at].flat_map(piece), piece(item), items[at + 1..].flat_map(piece))
  }
}
