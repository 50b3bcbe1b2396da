// All that a run decides by, and what the rulings make of each component.
import ./inventory { Component, Inventory, Line }
import ./policy { Policy }
import ./rulings { Reading, Rulings }

pub data Inputs { inventory: Inventory, policy: Policy, rulings: Rulings = Rulings.new() }

// Returns a component's finding, if that was made for another license field than it has now.
pub fn Inputs.stale_finding(self, name: Line, component: Component) -> read Reading? {
  finding = try @rulings.findings.get(name)
  if finding.written == component.license { none } else { finding }
}

// Returns the ruling that replaces a component's license field. Even a stale finding overrides a
// spelling.
pub fn Inputs.reading_of(self, name: Line, component: Component) -> read Reading? {
  if @stale_finding(name, component) is not none { return none }
  @rulings.findings.get(name) else @rulings.spellings.get(component.license)
}

// Returns the expression that a component's licenses are chosen from.
pub fn Inputs.license_of(self, name: Line, component: Component) -> Str {
  if @reading_of(name, component) is some(reading) { reading.means } else { component.license }
}
