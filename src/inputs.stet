// All that a run decides by, and what the rulings make of each component.
import ./inventory { Component, Inventory, Line }
import ./license { Key, parse_offer }
import ./policy { Policy }
import ./rulings { Reading, Rulings }

// The policy is shared, so that it's only copied for a component that has an exception.
pub data Inputs { inventory: Inventory, policy: Frozen<Policy>, rulings: Rulings = Rulings.new() }

// Returns a component's finding, if that was made for another license field than it has now.
pub fn Inputs.stale_finding(self, name: Line, component: Component) -> read Reading? {
  claim (result is not none)
    == (@rulings.findings.get(name) is some(own) and own.written != component.license)

  finding = try @rulings.findings.get(name)
  if finding.written == component.license { none } else { finding }
}

// Returns the ruling that replaces a component's license field. Even a stale finding overrides a
// spelling.
pub fn Inputs.reading_of(self, name: Line, component: Component) -> read Reading? {
  if @stale_finding(name, component) is not none { return none }
  @rulings.findings.get(name) else @rulings.spellings.get(component.license)
}

// Returns the expression that a component's licenses are chosen from.
pub fn Inputs.license_of(self, name: Line, component: Component) -> Str {
  claim result == match (@rulings.findings.get(name), @rulings.spellings.get(component.license)) {
    (some(finding), _) if finding.written == component.license => finding.means
    (none, some(spelling)) => spelling.means
    else => component.license
  }

  if @reading_of(name, component) is some(reading) { reading.means } else { component.license }
}

// Returns a component's own texts, by the licenses that they now stand for.
pub fn Inputs.texts_of(self, name: Line, component: Component) -> Map<Key, Str> {
  // No text is lost or made up, and only the one that's renamed changes its license.
  claim every key, text in component.texts { result.get(@new_key(name, component, key)) == text }

  claim every key, _ in result {
    any given, _ in component.texts { key == @new_key(name, component, given) }
  }

  // A text for a license that the policy lists is never passed off as another's.
  claim every key, text in component.texts {
    if @policy.ranks.has(key)
        or @policy.forbidden.has(key)
        or @reading_of(name, component) is none {
      result.get(key) == text
    }
  }

  renamed = @renamed_text(name, component)
  var texts = Map<Key, Str>()
  for key, text in component.texts {
    if renamed is some((written, means)) and key == written {
      texts[means] = text
    } else {
      texts[key] = text
    }
  }

  texts
}

spec fn Inputs.new_key(self, name: Line, component: Component, key: Key) -> Key {
  if @renamed_text(name, component) is some((written, means)) and key == written {
    means
  } else {
    key
  }
}

// Returns the license that a component's own text moves from, and the one that it moves to. A text
// for a license that the policy lists is taken to be that license's, so it never moves.
fn Inputs.renamed_text(self, name: Line, component: Component) -> (Key, Key)? {
  reading = try @reading_of(name, component)
  written = try only_license(reading.written)
  means = try only_license(reading.means)
  is_listed = @policy.ranks.has(written) or @policy.forbidden.has(written)
  if is_listed or component.texts.has(means) { none } else { (written, means) }
}

fn only_license(expression: Str) -> Key? {
  offer = parse_offer(expression) catch _ { return none }
  if offer is :single(license) { license.key } else { none }
}

// Whether an exception allows this license for this component, in this product, and was made for
// the license field that the component has now.
pub spec fn Inputs.is_allowed(
  self,
  product: Str,
  name: Line,
  component: Component,
  key: Key,
) -> Bool {
  @stale_finding(name, component) is none
    and @rulings.exceptions.get(name) is some(exceptions)
    and exceptions.get(key) is some(exception)
    and exception.written == component.license
    and exception.products.has(product)
}

// Returns the name of each exception that applies to a component in a product, in file order, by
// the license that it allows.
pub fn Inputs.exceptions_for(
  self,
  product: Str,
  name: Line,
  component: Component,
) -> Map<Key, Line> {
  claim every key: Key {
    result.has(key) == @is_allowed(product, name, component, key)
  }

  var applying = Map<Key, Line>()
  if @stale_finding(name, component) is none and @rulings.exceptions.get(name) is some(exceptions) {
    for key, exception in exceptions {
      if not exception.is_stale(component) and exception.products.has(product) {
        applying[key] = exception.name
      }
    }
  }

  applying
}

// Returns the policy that chooses a component's licenses in a product.
pub fn Inputs.policy_for(self, product: Str, name: Line, component: Component) -> Frozen<Policy> {
  claim result.forbidden == @policy.forbidden

  // The preferred licenses keep their places. Just the allowed ones are added, and they come after.
  claim every key, rank in @policy.ranks { result.ranks.get(key) == rank }
  claim every key: Key {
    if not @policy.ranks.has(key) and not @policy.forbidden.has(key) {
      result.ranks.has(key) == @is_allowed(product, name, component, key)
    }
  }

  claim every key, rank in result.ranks {
    @policy.ranks.has(key) or every _, preferred in @policy.ranks { preferred < rank }
  }

  var policy = copy @policy
  for key, _ in @exceptions_for(product, name, component) {
    policy.edit_value(extended => extended.allow(key))
  }

  policy
}
