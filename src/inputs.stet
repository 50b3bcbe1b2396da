// All that a run decides by, and what the rulings make of each component.
import ./inventory { Component, Inventory }
import ./policy { Policy }
import ./rulings { Reading, Rulings }

pub data Inputs { inventory: Inventory, policy: Policy, rulings: Rulings = Rulings.new() }

// Returns the ruling that replaces a component's license field.
pub fn Inputs.reading_of(self, component: Component) -> read Reading? {
  @rulings.spellings.get(component.license)
}

// Returns the expression that a component's licenses are chosen from.
pub fn Inputs.license_of(self, component: Component) -> Str {
  if @reading_of(component) is some(reading) { reading.means } else { component.license }
}
