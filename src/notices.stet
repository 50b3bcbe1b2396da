// Deciding what goes in a product's notices file, or what blocks it.
import ./credit { Credit, Problem, is_in_order }
import ./inputs { Inputs }
import ./inventory { Inventory, Line, Product, ProductName }
import ./wordings { Wordings, same_words }

pub type Outcome = ready(Notices) | blocked(List<Case>)

// Every product's notices are held until the run ends, so they have only what's printed.
pub data Notices { credits: List<Credit>, texts: List<Text> }

// A shipped component that can't be credited. `used_by` has the shipped components that bring it
// along, and `is_direct` says whether the product itself names it. `read_by` is the ruling that
// replaced its license field.
pub data Case {
  name: Line,
  problem: Problem,
  is_direct: Bool,
  used_by: List<Line>,
  read_by: Line? = none,
}

// Whether these are the outcomes of all the inventory's products, each under its own name.
pub spec fn are_decided(outcomes: Map<ProductName, Outcome>, inputs: Inputs) -> Bool {
  (every name, _ in outcomes { inputs.inventory.products.has(name) })
    and every name, product in inputs.inventory.products {
      outcomes.get(name) is some(outcome) and identical(outcome, decide(inputs, name, product))
    }
}

pub fn decide_all(inputs: Inputs) -> Map<ProductName, Outcome> {
  claim are_decided(result, inputs)

  var outcomes = Map<ProductName, Outcome>()
  for name, product in inputs.inventory.products { outcomes[name] = decide(inputs, name, product) }
  outcomes
}

pub fn decide(inputs: Inputs, product_name: Str, product: Product) -> Outcome {
  // Every shipped component is credited exactly once and in full, and nothing else is.
  claim if result is :ready(notices) {
    every name in inputs.inventory.shipped(product) {
      notices.credits.count(each => each.name == name) == 1
    }
  }

  claim if result is :ready(notices) {
    every each in notices.credits {
      inputs.inventory.shipped(product).has(each.name)
        and each.is_right(inputs, product_name, notices.texts)
    }
  }

  // The next two claims follow from `is_right`. They stay because they state the harms directly, so
  // a slip in that function, or in those that it calls, can't let either one through.
  //
  // No credit names a forbidden license, in any case.
  claim if result is :ready(notices) {
    every each in notices.credits {
      every terms in each.terms {
        every key in inputs.policy.forbidden { terms.name.lower_ascii() != key }
      }
    }
  }

  // No component is credited once its license field differs from the one that its finding was for.
  claim if result is :ready(notices) {
    every each in notices.credits {
      if inputs.rulings.findings.get(each.name) is some(finding) {
        inputs.inventory.components.get(each.name)?.license == finding.written
      }
    }
  }

  // There's no text but those of the chosen licenses.
  claim if result is :ready(notices) {
    every at in 0..notices.texts.size {
      any each in notices.credits { each.uses_text(at) }
    }
  }

  // No two texts differ only in spacing.
  claim if result is :ready(notices) {
    every i in 0..notices.texts.size {
      every j in 0..i { not same_words(notices.texts[i], notices.texts[j]) }
    }
  }

  // A shipped component with no acceptable choice, or any other problem, blocks the product and is
  // reported.
  claim every name in inputs.inventory.shipped(product) {
    is_in_order(inputs, product_name, name)
      or (result is :blocked(cases) and any case in cases { case.name == name })
  }

  // Only a shipped component with a real problem can block a product.
  claim if result is :blocked(cases) {
    cases.size > 0 and every case in cases {
      inputs.inventory.shipped(product).has(case.name)
        and not is_in_order(inputs, product_name, case.name)
    }
  }

  shipped = inputs.inventory.shipped(product)
  names = shipped.keys().sorted_by(name => (name.lower_ascii(), copy name))
  prove every name in shipped { names.count_of(name) == 1 }
  prove every name in shipped { names.has(name) }
  users = users_among(inputs.inventory, names)
  direct = Set.of(product.ships)
  var credits = List<Credit>(), cases = List<Case>(), wordings = Wordings.new()
  for at, name in names {
    invariant every each in credits { shipped.has(each.name) }
    invariant if cases.is_empty() {
      every wanted in shipped {
        credits.count(each => each.name == wanted) == names[..at].count_of(wanted)
      }
    }

    invariant if cases.is_empty() {
      every text_at in 0..wordings.texts.size {
        any each in credits { each.uses_text(text_at) }
      }
    }

    invariant every each in credits { each.is_right(inputs, product_name, wordings.texts) }
    invariant every case in cases {
      shipped.has(case.name) and not is_in_order(inputs, product_name, case.name)
    }

    invariant every i in 0..at {
      is_in_order(inputs, product_name, names[i]) or any case in cases { case.name == names[i] }
    }

    found = credit.of(inputs, product_name, name, edit wordings) catch problem {
      cases.push(Case {
        name,
        problem,
        is_direct: direct.has(name),
        used_by: users.get(name) else [],
        read_by: read_by(inputs, name),
      })

      continue
    }

    credits.push(found)
  }

  if cases.is_empty() {
    :ready(Notices { credits, texts: wordings.texts })
  } else {
    :blocked(cases)
  }
}

fn read_by(inputs: Inputs, name: Line) -> Line? {
  inputs.reading_of(name, try inputs.inventory.components.get(name))?.name
}

// Returns, for each component, which of these bring it along.
fn users_among(inventory: Inventory, names: [Line]) -> Map<Line, List<Line>> {
  var users = Map<Line, List<Line>>()
  for name in names {
    for used in inventory.shipped_with(name) {
      edit known = users.get_or_insert(used, [])
      if known.last() != name { known.push(name) }
    }
  }

  users
}
