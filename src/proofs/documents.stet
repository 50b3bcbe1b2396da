// Lemmas for finding a name or a copyright line in a page.
part of documents

proof fn entry_has_all(credit: Credit) {
  claim entry(credit).contains(credit.name)
  claim every line in credit.copyrights { entry(credit).contains(line) }

  middle_appears("\n", credit.name, "\n")
  prove every line in credit.copyrights { entry(credit).contains(line) } by {
    middle_appears("  ", line, "\n")
    piece_appears(credit.copyrights, line, each => "  {each}\n".bytes)
  }
}

proof fn middle_appears(front: [u8], middle: [u8], back: [u8]) {
  claim (front + middle + back).contains(middle)
}

proof fn appears_within(outer: [u8], middle: [u8], inner: [u8]) {
  require outer.contains(middle) and middle.contains(inner)
  claim outer.contains(inner)
}

proof fn piece_appears<T: Exact>(items: [T], item: T, piece: fn(T) -> List<u8>) {
  require any each in items { identical(each, item) }
  claim items.flat_map(piece).contains(piece(item))
}
