// Finding a forbidden license in a license field, even in one that can't be read.
import ./license { Key, mentions, parse_offer }
import ./policy { Policy }

// Whether a license field names this license. One that can't be read does if the name is anywhere
// in it, in any case and spacing, and isn't part of a longer word.
pub spec fn names_license(written: Str, key: Key) -> Bool {
  if parse_offer(written) returns offer { return mentions(offer, key) }
  text = written.word_list().join(" ").map(byte => byte.lower_ascii())
  any at in 0..=text.size { stands_alone(text, key, at) }
}

spec fn stands_alone(text: [u8], name: [u8], at: Int) -> Bool {
  appears_at(text, name, at)
    and text.get(at - 1) is not some('a'..='z' | 'A'..='Z' | '0'..='9')
    and text.get(at + name.size) is not some('a'..='z' | 'A'..='Z' | '0'..='9')
}

// Returns a forbidden license that a field names, as it's spelled there.
pub fn forbidden_in(written: Str, policy: Policy) -> Text? {
  claim (result is not none) == any key in policy.forbidden { names_license(written, key) }

  offer = parse_offer(written) catch _ { return forbidden_in_unreadable(written, policy) }
  for key, name in offer.names() {
    if policy.forbidden.has(key) { return name }
  }

  none
}

fn forbidden_in_unreadable(written: Str, policy: Policy) -> Text? {
  spaced = written.words().list().join(" ")
  text = spaced.lower_ascii()
  for key in policy.forbidden {
    if find_alone(text, key) is some(at) { return spaced[at..at + key.size] }
  }

  none
}

// Returns the first place where a name has no ASCII letter or digit right before or after it.
fn find_alone(text: [u8], name: [u8]) -> Int? {
  claim if result is some(at) { stands_alone(text, name, at) }
  claim if result is none {
    every at in 0..=text.size { not stands_alone(text, name, at) }
  }

  first = try text.find_bytes(name)
  for at in first..text.size + 1 {
    if text[at..].starts_with(name)
        and not is_letter_or_digit(text.get(at - 1))
        and not is_letter_or_digit(text.get(at + name.size)) {
      return at
    }
  }

  none
}

fn is_letter_or_digit(byte: u8?) -> Bool { byte is some(b) and (b.is_letter() or b.is_digit()) }
