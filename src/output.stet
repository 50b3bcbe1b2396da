// The output folder: a notices file for each product that's ready, and the list of unresolved
// cases.
import io
import ./documents
import ./inventory { ProductName }
import ./notices { Case, Outcome }

pub const list_name = "UNRESOLVED.txt"

pub fn notices_name(product: ProductName) -> Text { "NOTICES-{product}.txt" }

// The list is removed first and saved last, so a folder that has one holds a finished run.
pub fn write(path: Path, outcomes: Map<ProductName, Outcome>) {
  folder = io.Folder.open_or_create(path)
  _lock = folder.lock()
  folder.remove(list_name)

  // An earlier run's file mustn't go out with a product that's now blocked. These are removed
  // before anything is saved, since saving is likelier to fail.
  var blocked = Map<Text, List<Case>>()
  for product, outcome in outcomes {
    :blocked(cases) = outcome else continue
    folder.remove(notices_name(product))
    blocked[product] = cases
  }

  for product, outcome in outcomes {
    :ready(notices) = outcome else continue
    folder.save(notices_name(product), documents.notices_text(product, notices))
  }

  folder.save(list_name, documents.unresolved_text(blocked))
}

// Whether `write` would replace or remove this file.
pub fn would_overwrite(path: Path, products: [ProductName], file: Path) -> Bool {
  names = products.map(product => notices_name(product)) + [list_name]
  names.any(name => io.is_same_file("{path}/{name}", file))
}
