// Crediting one component: which licenses it's used under, and with which texts.
import ./inputs { Inputs }
import ./inventory { Component, Inventory, Line, looks_blank }
import ./license { Key, Offer, mentions, parse_offer }
import ./policy { Policy, one_choice_is_best }
import ./wordings { Wordings, same_words }

pub data Credit { name: Line, copyrights: List<Line>, terms: List<Terms> }

// A chosen license. `text_at` is the position of its text among those of the notices file.
pub data Terms { key: Key, name: Text, text_at: Size }

// What a component offers, the policy that applies to it, and the best acceptable choice, if any.
pub data Choice { offer: Offer, policy: Frozen<Policy>, best: Set<Key>? }

// Why a component can't be credited.
pub type Problem =
  | not_in_inventory
  | stale_finding(ruling: Line, made_for: Text, written: Text)
  | no_license
  | unreadable_license(written: Text, reason: Text)
  | no_acceptable_choice(written: Text, forbidden: List<Text>, unlisted: List<Text>)
  | no_text(license: Text)
  | text_not_on_offer(key: Key)  // Probably a typing mistake, which would drop that text.

// A component with a stale finding offers nothing.
pub spec fn offer_of(inputs: Inputs, name: Line, component: Component) -> Offer? {
  if inputs.stale_finding(name, component) is not none { return none }
  parse_offer(inputs.license_of(name, component)) catch _ { return none }
}

spec fn are_exactly(terms: [Terms], keys: Set<Key>) -> Bool {
  (every each in terms { keys.has(each.key) }) and every key in keys {
    any each in terms { each.key == key }
  }
}

// Whether each license is printed under its own name, in some case, and none is listed twice. So
// what holds of the keys also holds of the names that a reader sees.
spec fn are_named_once(terms: [Terms]) -> Bool {
  (every each in terms { each.key == each.name.lower_ascii() }) and every i in 0..terms.size {
    every j in 0..i { terms[i].key != terms[j].key }
  }
}

spec fn are_best_choice(
  terms: [Terms],
  inputs: Inputs,
  product: Str,
  name: Line,
  component: Component,
) -> Bool {
  opaque

  offer_of(inputs, name, component) is some(offer) and any chosen: Set<Key> {
    inputs.policy_for(product, name, component).is_best(chosen, offer)
      and are_exactly(terms, chosen)
  }
}

// Whether this credit has all of its component's copyright lines, the best acceptable choice of its
// licenses and none that's forbidden or that nobody approved, and points to the words of each
// license's text.
pub spec fn Credit.is_right(self, inputs: Inputs, product: Str, texts: [Text]) -> Bool {
  inputs.inventory.components.get(@name) is some(component)
    and @copyrights == component.copyrights
    and are_named_once(@terms)
    and (every terms in @terms { not inputs.policy.forbidden.has(terms.key) })
    and (every terms in @terms {
      inputs.policy.ranks.has(terms.key) or inputs.is_allowed(product, @name, component, terms.key)
    })
    and are_best_choice(@terms, inputs, product, @name, component)
    and every terms in @terms {
      terms.text_at < texts.size
        and text_of(inputs.inventory, inputs.texts_of(@name, component), terms.key) is some(text)
        and same_words(texts[terms.text_at], text)
    }
}

pub spec fn Credit.uses_text(self, at: Int) -> Bool {
  any terms in @terms { terms.text_at == at }
}

spec fn has_acceptable_choice(inputs: Inputs, product: Str, name: Line) -> Bool {
  opaque

  inputs.inventory.components.get(name) is some(component)
    and offer_of(inputs, name, component) is some(offer)
    and any keys: Set<Key> {
      inputs.policy_for(product, name, component).accepts(keys, offer)
    }
}

// Whether a component has an acceptable choice, a text for each license of the best one, and no
// text for a license that it doesn't offer. Its other licenses need none.
pub spec fn is_in_order(inputs: Inputs, product: Str, name: Line) -> Bool {
  opaque

  // This is why `of` and `decide` need no claim of their own about having no acceptable choice.
  claim if result { has_acceptable_choice(inputs, product, name) }

  inputs.inventory.components.get(name) is some(component)
    and offer_of(inputs, name, component) is some(offer)
    and (every key, _ in inputs.texts_of(name, component) { mentions(offer, key) })
    and any best: Set<Key> {
      inputs.policy_for(product, name, component).is_best(best, offer) and every key in best {
        text_of(inputs.inventory, inputs.texts_of(name, component), key) is not none
      }
    }
}

// Chooses a component's licenses in a product. Its texts play no part in that.
pub fn choose(inputs: Inputs, product: Str, name: Line, component: Component) -> Choice
    fails Problem {
  if inputs.stale_finding(name, component) is some(finding) {
    fail Problem.stale_finding(finding.name, finding.written, component.license)
  }

  written = inputs.license_of(name, component)
  offer = parse_offer(written) catch e {
    if written.is_blank() { fail Problem.no_license }
    fail Problem.unreadable_license(written, "{e.message} at character {e.offset + 1}")
  }

  policy = inputs.policy_for(product, name, component)
  best = policy.choose(offer)
  Choice { offer, policy, best }
}

// Credits a component, and adds the texts that it needs to `wordings`.
pub fn of(inputs: Inputs, product: Str, name: Line, edit wordings: Wordings) -> Credit
    fails Problem {
  claim if succeeds {
    result.name == name and result.is_right(inputs, product, wordings.texts)
  }

  claim succeeds == is_in_order(inputs, product, name)
  claim (old wordings.texts).is_prefix_of(wordings.texts)
  claim if succeeds {
    every added in (old wordings.texts).size..wordings.texts.size { result.uses_text(added) }
  }

  component = inputs.inventory.components.get(name) else fail Problem.not_in_inventory
  Choice { offer, policy, best: choice } = choose(inputs, product, name, component)
  names = offer.names()
  chosen = choice else fail refusal(inputs.license_of(name, component), names, policy)
  own_texts = inputs.texts_of(name, component)
  for key, _ in own_texts {
    if not names.has(key) { fail Problem.text_not_on_offer(key) }
  }

  prove every key, _ in own_texts { mentions(offer, key) }
  prove every best: Set<Key> {
    if policy.is_best(best, offer) {
      every key in chosen { best.has(key) }
    }
  } by {
    one_choice_is_best(policy, offer, chosen, best)
  }

  prove is_in_order(inputs, product, name)
    == every key in chosen { text_of(inputs.inventory, own_texts, key) is not none }

  as_written = names.keys().filter(key => chosen.has(key))
  prove every key in chosen { as_written.has(key) }
  prove every key in as_written { chosen.has(key) }
  prove every i in 0..as_written.size {
    every j in 0..i { as_written[i] != as_written[j] }
  }

  var terms = List<Terms>()
  for at, key in as_written {
    invariant (old wordings.texts).is_prefix_of(wordings.texts)
    invariant terms.size == at and every i in 0..at { terms[i].key == as_written[i] }
    invariant every each in terms { each.key == each.name.lower_ascii() }
    invariant every each in terms {
      each.text_at < wordings.texts.size
        and text_of(inputs.inventory, own_texts, each.key) is some(text)
        and same_words(wordings.texts[each.text_at], text)
    }

    invariant every added in (old wordings.texts).size..wordings.texts.size {
      any each in terms { each.text_at == added }
    }

    text = text_of(inputs.inventory, own_texts, key) else fail Problem.no_text(names[key])
    terms.push(Terms { key, name: names[key], text_at: wordings.add(text) })
  }

  prove are_exactly(terms, chosen)
  prove are_best_choice(terms, inputs, product, name, component)
  prove are_named_once(terms)
  Credit { name, copyrights: component.copyrights, terms }
}

// A component's own text comes before the standard one, and a blank text counts as none.
fn text_of(inventory: Inventory, own_texts: Map<Key, Str>, key: Key) -> Str? {
  claim match own_texts.get(key) else inventory.texts.get(key) {
    some(given) if not looks_blank(given) => result == given
    else => result is none
  }

  text: Str = if own_texts.has(key) { own_texts[key] } else { try inventory.texts.get(key) }

  if looks_blank(text) { none } else { text }
}

fn refusal(written: Str, names: Map<Key, Text>, policy: Policy) -> Problem {
  var forbidden = List<Text>(), unlisted = List<Text>()
  for key, name in names {
    if policy.forbidden.has(key) {
      forbidden.push(name)
    } else if not policy.ranks.has(key) {
      unlisted.push(name)
    }
  }

  :no_acceptable_choice(written, forbidden, unlisted)
}
