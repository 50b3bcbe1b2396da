// Which products each ruling was used in, and which rulings have gone stale.
import ./credit
import ./inputs { Inputs }
import ./inventory { Component, Line, Product, ProductName }

pub type Usage = used(List<ProductName>) | stale | unused

// Returns each ruling's usage, in file order. Blocked products count too.
pub fn of_rulings(inputs: Inputs) -> Map<Line, Usage> {
  if inputs.rulings.names.is_empty() { return Map() }  // This saves following the links again.

  var users = Map<Line, List<ProductName>>()
  for name, product in inputs.inventory.products {
    for ruling in used_in(inputs, name, product) { users.get_or_insert(ruling, []).push(name) }
  }

  stale = stale_rulings(inputs)
  var usages = Map<Line, Usage>()
  for ruling in inputs.rulings.names {
    usages[ruling] = match users.get(ruling) {
      some(products) => :used(products)
      none => if stale.has(ruling) { :stale } else { :unused }
    }
  }

  usages
}

fn used_in(inputs: Inputs, product_name: Str, product: Product) -> Set<Line> {
  var used = Set<Line>()
  for name in inputs.inventory.shipped(product) {
    component = inputs.inventory.components.get(name) else continue
    if inputs.reading_of(name, component) is some(reading) { used.add(reading.name) }
    used.extend(exceptions_used(inputs, product_name, name, component))
  }

  used
}

// An exception is used if the best choice has its license, and the policy alone doesn't allow that.
fn exceptions_used(inputs: Inputs, product: Str, name: Line, component: Component) -> List<Line> {
  exceptions = inputs.exceptions_for(product, name, component)
  if exceptions.is_empty() { return [] }

  // The product's outcome can't tell us the choice. A blocked one keeps no credits, and a component
  // that blocks over a text never gets one, yet their exceptions count as used.
  choice = credit.choose(inputs, product, name, component) catch _ { return [] }
  chosen = choice.best else return []
  exceptions.filter_map((key, ruling) => if chosen.has(key) and not inputs.policy.ranks.has(key) {
    copy ruling
  } else {
    none
  })
}

// A ruling can be stale whether or not its component ships.
fn stale_rulings(inputs: Inputs) -> Set<Line> {
  var stale = Set<Line>()
  for name, component in inputs.inventory.components {
    if inputs.stale_finding(name, component) is some(finding) { stale.add(finding.name) }
    for _, exception in inputs.rulings.exceptions.get(name) else continue {
      if exception.is_stale(component) { stale.add(exception.name) }
    }
  }

  stale
}
