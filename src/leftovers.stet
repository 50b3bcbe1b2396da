// Finding leftovers: the notices files of products that the inventory no longer has.
//
// A leftover is a regular file that has the name and the first line of some product's notices,
// where the inventory has no product of exactly that name.
import io
import system
import ./documents { notices_name, product_of }
import ./inventory { ProductName }
import ./notices { Outcome }

const byte_order_mark = "\u{feff}"

// Whether a look at this product's file showed it to be a leftover.
pub spec fn is_leftover(product: Str, outcomes: Map<ProductName, Outcome>) -> Bool {
  not outcomes.has(product) and any holds_notices(_, seen) returned true { seen == product }
}

// Whether each name that the folder listed is no leftover's, or is among those that were found.
pub spec fn none_is_missed(found: [Text], outcomes: Map<ProductName, Outcome>) -> Bool {
  any io.Folder.list_names(_, below) returned names {
    below == "" and every name in names { is_accounted_for(name, found, outcomes) }
  }
}

spec fn is_accounted_for(name: Str, found: [Text], outcomes: Map<ProductName, Outcome>) -> Bool {
  if product_of(name) is some(product) {
    outcomes.has(product)
      or found.has(product)
      or any holds_notices(_, seen) returned false { seen == product }
  }
}

// Returns the products that have notices in the folder and aren't in the inventory, in byte order.
// It goes on past a file that can't be read, and adds that to `failures`.
pub fn find(
  folder: io.Folder,
  outcomes: Map<ProductName, Outcome>,
  edit failures: List<io.Error>,
) -> List<Text> {
  claim every product in result { is_leftover(product, outcomes) }
  claim not failures.is_empty() or ((old failures).is_empty() and none_is_missed(result, outcomes))

  names = folder.list_names() catch e {
    failures.push(e)
    return []
  }

  var leftovers = List<Text>()
  for at, name in names {
    invariant not failures.is_empty()
      or ((old failures).is_empty()
        and every done in names[..at] { is_accounted_for(done, leftovers, outcomes) })

    product = product_of(name) else continue
    if outcomes.has(product) { continue }
    is_found = holds_notices(folder, product) catch e {
      failures.push(e)
      continue
    }

    if is_found { leftovers.push(product) }
  }

  leftovers.sorted_by(product => system.raw_name_bytes(product))
}

spec fn is_regular_file(name: Str) -> Bool {
  any io.Folder.stat(_, seen) returned some(stat) { seen == name and stat.kind == :file }
}

// One UTF-8 byte-order mark may come before the first line.
spec fn has_first_line(contents: [u8], line: [u8]) -> Bool {
  starts_with_line(contents, line)
    or (contents.starts_with([0xef, 0xbb, 0xbf]) and starts_with_line(contents[3..], line))
}

// A line has no LF in it, and a CR before its LF is part of its ending.
spec fn starts_with_line(contents: [u8], line: [u8]) -> Bool {
  not line.has('\n')
    and (contents.starts_with(line + "\r\n")
      or (contents.starts_with(line + "\n") and not line.ends_with("\r")))
}

// Whether the product's file is a regular one that begins as its notices would.
fn holds_notices(folder: io.Folder, product: Str) -> Bool {
  claim never uses files except [files.read]
  claim every contents: List<u8> {
    if succeeds and io.holds(folder.name_of(notices_name(product)), contents) {
      result
        == (is_regular_file(notices_name(product))
          and has_first_line(contents, system.raw_name_bytes(documents.first_line(product))))
    }
  }

  name = notices_name(product)
  if folder.stat(name)?.kind != :file { return false }
  wanted = system.raw_name_bytes(documents.first_line(product))
  var start = List.filled(byte_order_mark.size + wanted.size + "\r\n".size, u8(0))
  size = folder.open(name).read_at(0, edit start)
  (line, some(_)) =
    (start[..size].strip_prefix(byte_order_mark) else start[..size]).cut('\n') else return false
  (line.strip_suffix("\r") else line) == wanted
}
