// The output folder: a notices file for each product that's ready, and the list of unresolved
// cases.
import io
import ./documents { list_name, notices_name }
import ./inventory { ProductName }
import ./leftovers { is_leftover, none_is_missed }
import ./notices { Case, Outcome }

spec fn was_saved(name: Str) -> Bool {
  any io.Folder.save(_, saved, _, _, _) returned _ { saved == name }
}

spec fn was_removed(name: Str) -> Bool {
  any io.Folder.remove(_, removed, _) returned _ { removed == name }
}

spec fn tried_to_remove(name: Str) -> Bool {
  was_removed(name) or any io.Folder.remove(_, tried, _) failed _ { tried == name }
}

spec fn was_seen(name: Str, is_there: Bool) -> Bool {
  any io.Folder.exists(_, seen) returned answer { seen == name and answer == is_there }
}

// A removal that reports an error may still have happened. So once it's been tried, the list counts
// as gone unless a look then finds it, or fails too.
spec fn list_may_have_gone() -> Bool {
  was_removed(list_name)
    or (tried_to_remove(list_name)
      and not was_seen(list_name, true)
      and not any io.Folder.exists(_, name) failed _ { name == list_name })
}

// Whether these are all of the folder's leftovers, and they're gone.
spec fn are_cleared(found: [Text], outcomes: Map<ProductName, Outcome>) -> Bool {
  none_is_missed(found, outcomes) and every product in found {
    is_leftover(product, outcomes) and was_removed(notices_name(product))
  }
}

// Whether a run is for this product. `named` is the one that `--product` gave, if any.
pub fn is_selected(product: Str, named: Text?) -> Bool { named is none or named == product }

// The products that lost a file, apart from those that the run was for.
pub data Removed {
  others: Set<Text>,      // These are blocked.
  leftovers: List<Text>,  // These aren't in the inventory. They're in byte order.
}

// The list is removed first and saved last, so a folder that has one holds a finished run.
//
// `named` only limits which notices are saved. Any product that's blocked still loses its file and
// has its cases listed, or it could be released with that file.
pub fn write(path: Path, outcomes: Map<ProductName, Outcome>, named: Text?) -> Removed {
  // A notices file is only saved for a product that's ready, and holds that product's page.
  claim before io.Folder.save(_, name, contents, _, _) {
    name == list_name or any product, outcome in outcomes {
      outcome is :ready(notices)
        and name == notices_name(product)
        and contents == documents.notices_text(product, notices)
    }
  }

  // If a product is named, no other's notices are saved.
  claim before io.Folder.save(_, name, _, _, _) {
    if named is some(product) { name == list_name or name == notices_name(product) }
  }

  // Every product that's ready gets its file, unless another is named.
  claim if succeeds {
    every product, outcome in outcomes {
      outcome is :blocked(_)
        or (named is some(other) and other != product)
        or was_saved(notices_name(product))
    }
  }

  // The old list is gone before any file is saved, and nothing is saved after the new one.
  claim if succeeds { was_saved(list_name) }
  claim before io.Folder.save(_, _, _, _, _) { was_removed(list_name) and not was_saved(list_name) }

  // Every blocked product loses its earlier file, before anything is saved.
  claim before io.Folder.save(_, name, _, _, _) {
    every product, outcome in outcomes {
      outcome is :ready(_) or (was_removed(notices_name(product)) and name != notices_name(product))
    }
  }

  // Once the list has gone, even a run that fails tries to remove every one of those.
  claim not list_may_have_gone() or every product, outcome in outcomes {
    outcome is :ready(_) or tried_to_remove(notices_name(product))
  }

  // The same goes for the leftovers, and the result names just those.
  claim before io.Folder.save(_, _, _, _, _) {
    any remove_leftovers returned found { are_cleared(found, outcomes) }
  }

  claim not list_may_have_gone() or remove_leftovers returned _
  claim if succeeds { are_cleared(result.leftovers, outcomes) }

  // The result names just the other products that had a file, and lost it.
  claim if succeeds {
    every product in result.others {
      outcomes.get(product) is some(:blocked(_))
        and not is_selected(product, named)
        and was_removed(notices_name(product))
    }
  }

  claim if succeeds {
    every product, outcome in outcomes {
      outcome is :ready(_)
        or is_selected(product, named)
        or was_seen(notices_name(product), result.others.has(product))
    }
  }

  // Nothing is removed before the list has gone, and nothing is saved until that's durable.
  claim before io.Folder.remove(_, name, _) {
    name == list_name or was_removed(list_name) or was_seen(list_name, false)
  }

  claim before io.Folder.save(_, _, _, _, _) {
    any io.Folder.remove(_, name, durable) returned _ { name == list_name and durable }
  }

  // No other file is removed, apart from the list and the leftovers.
  claim before io.Folder.remove(_, name, _) {
    name == list_name
      or (any product, outcome in outcomes {
        outcome is :blocked(_) and name == notices_name(product)
      })
      or any leftovers.holds_notices(_, product) returned true {
        name == notices_name(product) and not outcomes.has(product)
      }
  }

  claim never uses files except [
    files.read,
    io.Folder.open_or_create,
    io.Folder.lock,
    io.Folder.remove,
    io.Folder.save,
  ]

  folder = io.Folder.open_or_create(path)

  // A folder that can't be listed can't be locked either, but its old files still have to go.
  var first_failure: io.Error? = none
  _lock: io.Lock? = folder.lock() catch e {
    if e.reason is not :denied { fail e }
    first_failure = e
    none
  }

  // While the list may still be there, nothing else changes. It's removed before that's made
  // durable, so that a failed sync leaves no doubt that it has gone.
  folder.remove(list_name, durable: false) catch e {
    may_be_there = folder.exists(list_name) catch _ { true }
    if may_be_there { fail e }
    first_failure = first_failure else e
  }

  folder.remove(list_name, durable: true) catch e { first_failure = first_failure else e }

  // An earlier run's file mustn't go out with a product that's now renamed, dropped or blocked.
  // These are removed before anything is saved, since saving is likelier to fail, and one that
  // can't be removed doesn't keep the others. Leftovers come first, or on a disk that ignores case
  // one could go unreported, as a blocked product's file.
  dropped = remove_leftovers(folder, outcomes, edit first_failure)
  var blocked = Map<Text, List<Case>>(), others = Set<Text>()
  for product, outcome in outcomes {
    invariant first_failure is not none or are_cleared(dropped, outcomes)

    invariant first_failure is not none or every done, its_outcome in outcomes {
      _rest.has(done) or its_outcome is :ready(_) or was_removed(notices_name(done))
    }

    invariant every done in others { not _rest.has(done) }
    invariant first_failure is not none or every done, its_outcome in outcomes {
      _rest.has(done)
        or its_outcome is :ready(_)
        or is_selected(done, named)
        or was_seen(notices_name(done), others.has(done))
    }

    :blocked(cases) = outcome else continue
    if not is_selected(product, named) {
      had_file = folder.exists(notices_name(product)) catch e {
        first_failure = first_failure else e
        false
      }

      if had_file { others.add(product) }
    }

    folder.remove(notices_name(product)) catch e { first_failure = first_failure else e }
    blocked[product] = cases
  }

  if first_failure is some(e) { fail e }

  for product, outcome in outcomes {
    :ready(notices) = outcome else continue
    if not is_selected(product, named) { continue }
    folder.save(notices_name(product), documents.notices_text(product, notices))
  }

  folder.save(list_name, documents.unresolved_text(blocked))
  Removed { others, leftovers: dropped }
}

fn remove_leftovers(
  folder: io.Folder,
  outcomes: Map<ProductName, Outcome>,
  edit first_failure: io.Error?,
) -> List<Text> {
  claim first_failure is not none or (old first_failure is none and are_cleared(result, outcomes))

  // Whatever fails, it tries to remove each one that was found.
  claim any leftovers.find returned found {
    every product in found { tried_to_remove(notices_name(product)) }
  }

  products = leftovers.find(folder, outcomes, edit first_failure)
  for at, product in products {
    invariant every done in products[..at] { tried_to_remove(notices_name(done)) }

    folder.remove(notices_name(product)) catch e { first_failure = first_failure else e }
  }

  products
}

// Whether `write` would replace or remove this file. Like `write`, it follows no link in the
// folder. An input is JSON, so it can't be a leftover.
pub fn would_overwrite(path: Path, products: [ProductName], file: Path) -> Bool {
  folder = io.Folder.open_to_read(path) catch io.Error { reason: :missing, .. } { return false }
  input = io.stat(file) else return false
  names = products.map(product => notices_name(product)) + [list_name]
  names.any(name => {
    // No file has a name that's too long for the disk.
    found = folder.stat(name) catch io.Error { reason: :invalid, .. } { none }
    found is some(output) and output.is_same_file(input)
  })
}
