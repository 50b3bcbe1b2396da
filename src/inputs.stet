// All that a run decides by, and what the rulings make of each component.
import ./inventory { Component, Inventory, Line }
import ./license { Key, parse_offer }
import ./policy { Policy }
import ./rulings { Reading, Rulings }

// The policy is shared, so that it's only copied for a component that has an exception.
pub data Inputs { inventory: Inventory, policy: Frozen<Policy>, rulings: Rulings = Rulings.new() }

// Returns a component's finding, if that was made for another license field than it has now.
pub fn Inputs.stale_finding(self, name: Line, component: Component) -> read Reading? {
  finding = try @rulings.findings.get(name)
  if finding.written == component.license { none } else { finding }
}

// Returns the ruling that replaces a component's license field. Even a stale finding overrides a
// spelling.
pub fn Inputs.reading_of(self, name: Line, component: Component) -> read Reading? {
  if @stale_finding(name, component) is not none { return none }
  @rulings.findings.get(name) else @rulings.spellings.get(component.license)
}

// Returns the expression that a component's licenses are chosen from.
pub fn Inputs.license_of(self, name: Line, component: Component) -> Str {
  if @reading_of(name, component) is some(reading) { reading.means } else { component.license }
}

// Returns a component's own texts, by the licenses that they now stand for.
pub fn Inputs.texts_of(self, name: Line, component: Component) -> Map<Key, Str> {
  renamed = @renamed_text(name, component)
  var texts = Map<Key, Str>()
  for key, text in component.texts {
    if renamed is some((written, means)) and key == written {
      texts[means] = text
    } else {
      texts[key] = text
    }
  }

  texts
}

// Returns the license that a component's own text moves from, and the one that it moves to. A text
// for a license that the policy lists is taken to be that license's, so it never moves.
fn Inputs.renamed_text(self, name: Line, component: Component) -> (Key, Key)? {
  reading = try @reading_of(name, component)
  written = try only_license(reading.written)
  means = try only_license(reading.means)
  is_listed = @policy.ranks.has(written) or @policy.forbidden.has(written)
  if is_listed or component.texts.has(means) { none } else { (written, means) }
}

fn only_license(expression: Str) -> Key? {
  offer = parse_offer(expression) catch _ { return none }
  if offer is :single(license) { license.key } else { none }
}

// Returns the name of each exception that applies to a component in a product, in file order, by
// the license that it allows.
pub fn Inputs.exceptions_for(
  self,
  product: Str,
  name: Line,
  component: Component,
) -> Map<Key, Line> {
  var applying = Map<Key, Line>()
  if @stale_finding(name, component) is none and @rulings.exceptions.get(name) is some(exceptions) {
    for key, exception in exceptions {
      if exception.written == component.license and exception.products.has(product) {
        applying[key] = exception.name
      }
    }
  }

  applying
}

// Returns the policy that chooses a component's licenses in a product.
pub fn Inputs.policy_for(self, product: Str, name: Line, component: Component) -> Frozen<Policy> {
  var policy = copy @policy
  for key, _ in @exceptions_for(product, name, component) {
    policy.edit_value(extended => extended.allow(key))
  }

  policy
}
