// The output folder: a notices file for each product that's ready, and the list of unresolved
// cases.
//
// A file is obsolete if it's a leftover or a blocked product's. Removing those goes on whatever
// fails, so each step adds to `failures`, and the run then reports the first.
import io
import ./documents { list_name, notices_name }
import ./inventory { ProductName }
import ./leftovers { is_leftover, none_is_missed }
import ./notices { Outcome }

// The products that lost a file, apart from those that the run was for.
pub data Removed {
  others: Set<Text>,      // These are blocked.
  leftovers: List<Text>,  // These aren't in the inventory. They're in byte order.
}

// Whether a run is for this product. `named` is the one that `--product` gave, if any.
pub fn is_selected(product: Str, named: Text?) -> Bool { named is none or named == product }

// The list is removed first and saved last, so a folder that has one holds a finished run.
//
// `named` only limits which notices are saved. Any product that's blocked still loses its file and
// has its cases listed, or it could be released with that file.
pub fn write(path: Path, outcomes: Map<ProductName, Outcome>, named: Text?) -> Removed {
  claim before io.Folder.remove(_, name, _) { may_be_removed(name, outcomes) }
  claim before io.Folder.save(_, name, contents, _, _) {
    may_be_saved(name, contents, outcomes, named) and is_time_to_save(outcomes)
  }

  // Once the list has gone, even a run that fails tries to remove every obsolete file.
  claim not list_may_have_gone() or (remove_leftovers returned _ and blocked_were_tried(outcomes))

  claim if succeeds { ready_were_saved(outcomes, named) and was_saved(list_name) }
  claim if succeeds {
    are_cleared(result.leftovers, outcomes) and others_lost_files(result.others, outcomes, named)
  }

  claim never uses files except [
    files.read,
    io.Folder.open_or_create,
    io.Folder.lock,
    io.Folder.remove,
    io.Folder.save,
  ]

  folder = io.Folder.open_or_create(path)
  var failures = List<io.Error>()
  _lock = take_turn(folder, edit failures)
  remove_list(folder, edit failures)

  // Obsolete files go before anything is saved, since saving is likelier to fail. Leftovers come
  // first, or on a disk that ignores case one could go unreported, as a blocked product's file.
  dropped = remove_leftovers(folder, outcomes, edit failures)
  others = remove_blocked(folder, outcomes, named, edit failures)
  if failures.first() is some(e) { fail e }

  save_ready(folder, outcomes, named)
  folder.save(list_name, documents.unresolved_text(outcomes))
  Removed { others, leftovers: dropped }
}

// A folder that can't be listed can't be locked either, but its obsolete files still have to go.
fn take_turn(folder: io.Folder, edit failures: List<io.Error>) -> io.Lock? {
  folder.lock() catch e {
    if e.reason is not :denied { fail e }
    failures.push(e)
    none
  }
}

// This fails if the list may still be there, so that nothing else changes. The list is removed
// before that's made durable, so that a failed sync leaves no doubt that it has gone.
fn remove_list(folder: io.Folder, edit failures: List<io.Error>) {
  folder.remove(list_name, durable: false) catch e {
    may_be_there = folder.exists(list_name) catch _ { true }
    if may_be_there { fail e }
    failures.push(e)
  }

  folder.remove(list_name, durable: true) catch e { failures.push(e) }
}

// Returns the leftovers' products, in byte order.
fn remove_leftovers(
  folder: io.Folder,
  outcomes: Map<ProductName, Outcome>,
  edit failures: List<io.Error>,
) -> List<Text> {
  claim not failures.is_empty() or ((old failures).is_empty() and are_cleared(result, outcomes))

  // Whatever fails, it tries to remove each one that was found.
  claim any leftovers.find returned found {
    every product in found { tried_to_remove(notices_name(product)) }
  }

  products = leftovers.find(folder, outcomes, edit failures)
  for at, product in products {
    invariant every done in products[..at] { tried_to_remove(notices_name(done)) }

    folder.remove(notices_name(product)) catch e { failures.push(e) }
  }

  products
}

// Removes every blocked product's file. Returns those that had one, and that the run isn't for.
fn remove_blocked(
  folder: io.Folder,
  outcomes: Map<ProductName, Outcome>,
  named: Text?,
  edit failures: List<io.Error>,
) -> Set<Text> {
  claim blocked_were_tried(outcomes)
  claim not failures.is_empty()
    or ((old failures).is_empty()
      and blocked_were_removed(outcomes)
      and others_lost_files(result, outcomes, named))

  var others = Set<Text>()
  for product, outcome in outcomes {
    invariant not failures.is_empty() or every done, its_outcome in outcomes {
      _rest.has(done) or its_outcome is :ready(_) or was_removed(notices_name(done))
    }

    invariant every done in others { not _rest.has(done) }
    invariant not failures.is_empty() or every done, its_outcome in outcomes {
      _rest.has(done)
        or its_outcome is :ready(_)
        or is_selected(done, named)
        or was_seen(notices_name(done), others.has(done))
    }

    if outcome is :ready(_) { continue }
    if not is_selected(product, named) and has_file(folder, product, edit failures) {
      others.add(product)
    }

    folder.remove(notices_name(product)) catch e { failures.push(e) }
  }

  others
}

fn has_file(folder: io.Folder, product: Str, edit failures: List<io.Error>) -> Bool {
  folder.exists(notices_name(product)) catch e {
    failures.push(e)
    false
  }
}

fn save_ready(folder: io.Folder, outcomes: Map<ProductName, Outcome>, named: Text?) {
  claim if succeeds { ready_were_saved(outcomes, named) }

  for product, outcome in outcomes {
    if outcome is :ready(notices) and is_selected(product, named) {
      folder.save(notices_name(product), documents.notices_text(product, notices))
    }
  }
}

// Whether `write` would replace or remove this file. Like `write`, it follows no link in the
// folder. An input is JSON, so it can't be a leftover.
pub fn would_overwrite(path: Path, products: [ProductName], file: Path) -> Bool {
  folder = io.Folder.open_to_read(path) catch io.Error { reason: :missing, .. } { return false }
  input = io.stat(file) else return false
  names = products.map(product => notices_name(product)) + [list_name]
  names.any(name => {
    // No file has a name that's too long for the disk.
    found = folder.stat(name) catch io.Error { reason: :invalid, .. } { none }
    found is some(output) and output.is_same_file(input)
  })
}

// The rest of this file defines the terms of the claims above.

// Nothing is removed but the list, and then the obsolete files once the list has gone.
spec fn may_be_removed(name: Str, outcomes: Map<ProductName, Outcome>) -> Bool {
  name == list_name
    or ((was_removed(list_name) or was_seen(list_name, false)) and is_obsolete(name, outcomes))
}

spec fn is_obsolete(name: Str, outcomes: Map<ProductName, Outcome>) -> Bool {
  (any product, outcome in outcomes { outcome is :blocked(_) and name == notices_name(product) })
    or any leftovers.holds_notices(_, product) returned true {
      name == notices_name(product) and not outcomes.has(product)
    }
}

// A notices file is only saved for a product that's ready, and holds that product's page. If a
// product is named, no other's is saved. And nothing is saved under a blocked product's name.
spec fn may_be_saved(
  name: Str,
  contents: [u8],
  outcomes: Map<ProductName, Outcome>,
  named: Text?,
) -> Bool {
  (name == list_name or any product, outcome in outcomes {
    outcome is :ready(notices)
      and name == notices_name(product)
      and contents == documents.notices_text(product, notices)
  })
    and (if named is some(product) { name == list_name or name == notices_name(product) })
    and every product, outcome in outcomes { outcome is :ready(_) or name != notices_name(product) }
}

// Whether the old list has durably gone, so has every obsolete file, and there's no new list yet.
spec fn is_time_to_save(outcomes: Map<ProductName, Outcome>) -> Bool {
  (any io.Folder.remove(_, name, durable) returned _ { name == list_name and durable })
    and (any remove_leftovers returned found { are_cleared(found, outcomes) })
    and blocked_were_removed(outcomes)
    and not was_saved(list_name)
}

// A removal that reports an error may still have happened. So once it's been tried, the list counts
// as gone unless a look then finds it, or fails too.
spec fn list_may_have_gone() -> Bool {
  was_removed(list_name)
    or (tried_to_remove(list_name)
      and not was_seen(list_name, true)
      and not any io.Folder.exists(_, name) failed _ { name == list_name })
}

// Whether these are all of the folder's leftovers, and they're gone.
spec fn are_cleared(found: [Text], outcomes: Map<ProductName, Outcome>) -> Bool {
  none_is_missed(found, outcomes) and every product in found {
    is_leftover(product, outcomes) and was_removed(notices_name(product))
  }
}

spec fn blocked_were_tried(outcomes: Map<ProductName, Outcome>) -> Bool {
  every product, outcome in outcomes {
    outcome is :ready(_) or tried_to_remove(notices_name(product))
  }
}

spec fn blocked_were_removed(outcomes: Map<ProductName, Outcome>) -> Bool {
  every product, outcome in outcomes { outcome is :ready(_) or was_removed(notices_name(product)) }
}

// Whether these are just the blocked products that the run isn't for, and that had a file and lost
// it.
spec fn others_lost_files(
  others: Set<Text>,
  outcomes: Map<ProductName, Outcome>,
  named: Text?,
) -> Bool {
  (every product in others {
    outcomes.get(product) is some(:blocked(_))
      and not is_selected(product, named)
      and was_removed(notices_name(product))
  })
    and every product, outcome in outcomes {
      outcome is :ready(_)
        or is_selected(product, named)
        or was_seen(notices_name(product), others.has(product))
    }
}

// Whether every product that's ready got its file, unless another is named.
spec fn ready_were_saved(outcomes: Map<ProductName, Outcome>, named: Text?) -> Bool {
  every product, outcome in outcomes {
    outcome is :blocked(_)
      or (named is some(other) and other != product)
      or was_saved(notices_name(product))
  }
}

spec fn was_saved(name: Str) -> Bool {
  any io.Folder.save(_, saved, _, _, _) returned _ { saved == name }
}

spec fn was_removed(name: Str) -> Bool {
  any io.Folder.remove(_, removed, _) returned _ { removed == name }
}

spec fn tried_to_remove(name: Str) -> Bool {
  was_removed(name) or any io.Folder.remove(_, tried, _) failed _ { tried == name }
}

spec fn was_seen(name: Str, is_there: Bool) -> Bool {
  any io.Folder.exists(_, seen) returned answer { seen == name and answer == is_there }
}
