// The company's preference table, and choosing licenses by it.
import json { Json }
import ./license { Key, License, Offer, is_enough, lacks_a_license, mentions, parse_license }
import ./mistake { Mistake }

pub type Policy {
  pub readonly ranks: Map<Key, Int>,  // The acceptable licenses. A lower rank is preferred.
  pub readonly forbidden: Set<Key>,
}
  claim every key, _ in @ranks { not @forbidden.has(key) }

  // There are no ties, even with a license that's added at the end.
  claim every _, rank in @ranks { rank < @ranks.size }
  claim every key, rank in @ranks {
    every other, other_rank in @ranks { key == other or rank != other_rank }
  }

data PolicyFile is Json { prefer: List<Text>, forbid: List<Text> = [] }

pub fn parse(source: [u8]) -> Policy {
  file = mistake.decode<PolicyFile>(source)
  Policy.new(licenses_named(file.prefer), licenses_named(file.forbid))
}

fn licenses_named(names: [Text]) -> List<License> {
  names.map(name => parse_license(name)
    else fail Mistake { message: "{json.quote(name)} isn't the name of one license" })
}

// `prefer` begins with the best license.
fn Policy.new(prefer: [License], forbid: [License]) -> Policy {
  claim if succeeds {
    every license in forbid { result.forbidden.has(license.key) }
  }

  claim if succeeds {
    every rank, license in prefer { result.ranks.get(license.key) == rank }
  }

  claim if succeeds {
    every key, _ in result.ranks {
      any license in prefer { license.key == key }
    }
  }

  forbidden = Set.of(forbid.map(license => license.key))
  var ranks = Map<Key, Int>()
  for rank, license in prefer {
    if forbidden.has(license.key) {
      fail Mistake { message: "{license.name} is both preferred and forbidden" }
    }

    if ranks.has(license.key) {
      fail Mistake { message: "{license.name} is preferred twice" }
    }

    ranks[license.key] = rank
  }

  Policy { ranks, forbidden }
}

// Makes a license acceptable, after all the others. One that's already listed stays as it is.
pub fn Policy.allow(edit self, key: Key) {
  if not @ranks.has(key) and not @forbidden.has(key) { @ranks[key] = @ranks.size }
}

// Whether these licenses are all acceptable, and are together enough for the offer.
pub spec fn Policy.accepts(self, keys: Set<Key>, offer: Offer) -> Bool {
  is_enough(keys, offer) and every key in keys { @ranks.has(key) }
}

// Whether every acceptable choice without `key` has some license, outside `chosen`, that's liked no
// better than `key`.
spec fn Policy.needs(self, offer: Offer, key: Key, chosen: Set<Key>) -> Bool {
  every other: Set<Key> {
    if @accepts(other, offer) and not other.has(key) {
      any extra in other { not chosen.has(extra) and @rank(extra) >= @rank(key) }
    }
  }
}

// Whether these licenses are an acceptable choice, and no other is better.
pub spec fn Policy.is_best(self, chosen: Set<Key>, offer: Offer) -> Bool {
  @accepts(chosen, offer) and every key in chosen { @needs(offer, key, chosen) }
}

// Only one choice is the best, so `is_best` leaves nothing to the code that chooses.
pub proof fn one_choice_is_best(policy: Policy, offer: Offer, first: Set<Key>, second: Set<Key>) {
  require policy.is_best(first, offer) and policy.is_best(second, offer)
  claim every key in first { second.has(key) } by { in_both(policy, offer, first, second, key) }
}

// If only one had this license, only the other would have a worse one, and so on without end.
proof fn in_both(policy: Policy, offer: Offer, first: Set<Key>, second: Set<Key>, key: Key) {
  require policy.is_best(first, offer) and policy.is_best(second, offer) and first.has(key)
  decreases Int.max_value() - policy.rank(key)
  claim second.has(key)

  prove every worse in second {
    if policy.rank(worse) > policy.rank(key) { first.has(worse) }
  } by {
    in_both(policy, offer, second, first, worse)
  }
}

// A license that isn't acceptable comes after all that are.
fn Policy.rank(self, key: Key) -> Int {
  // Both `choose` and its claims go by this, so a slip here would otherwise leave them agreeing.
  claim if @ranks.get(key) is some(position) { result == position }

  @ranks.get(key) else Int.max_value()
}

// Returns the best acceptable choice, if there's any.
//
// It starts with every acceptable license on offer, and gives up each one that it can do without,
// worst first. That never lists the choices, whose number can double with each pair of parentheses.
pub fn Policy.choose(self, offer: Offer) -> Set<Key>? {
  claim if result is some(chosen) {
    every key in chosen { not @forbidden.has(key) }
  }

  claim if result is some(chosen) { @is_best(chosen, offer) }
  claim if result is some(chosen) {
    every key in chosen { mentions(offer, key) }
  }

  claim if result is none {
    every other: Set<Key> { not @accepts(other, offer) }
  }

  acceptable = Set.of(offer.names().keys().filter(key => @ranks.has(key)))
  if not offer.is_met_by(acceptable) {
    prove every other: Set<Key> { not @accepts(other, offer) } by {
      lacks_a_license(other, acceptable, offer)
    }

    return none
  }

  best_first = acceptable.keys().sorted_by(key => @rank(key))
  var chosen = copy acceptable
  for at, key in reverse best_first {
    invariant is_enough(chosen, offer)
    invariant every kept in chosen { acceptable.has(kept) }
    invariant every i in 0..at { chosen.has(best_first[i]) }
    invariant every i in at..best_first.size {
      if chosen.has(best_first[i]) { @needs(offer, best_first[i], chosen) }
    }

    _ = chosen.swap_remove(key)
    if not offer.is_met_by(chosen) {
      // What was given up before was liked no better than this license.
      prove every extra in acceptable { chosen.has(extra) or @rank(extra) >= @rank(key) }
      prove every other: Set<Key> {
        if @accepts(other, offer) {
          any extra in other { acceptable.has(extra) and not chosen.has(extra) }
        }
      } by {
        lacks_a_license(other, chosen, offer)
      }

      chosen.add(key)
      prove @needs(offer, key, chosen)
    }
  }

  chosen
}
