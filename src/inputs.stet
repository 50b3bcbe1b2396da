// All that a run decides by.
import ./inventory { Inventory }
import ./policy { Policy }

pub data Inputs { inventory: Inventory, policy: Policy }
