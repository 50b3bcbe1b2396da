# Notes

## Rules that must always hold
Rules 1 to 4 are about a file as it's written. One that `--product` leaves alone may be out of date.

1. A product's file credits every component that ships in it exactly once, with all its copyright
   lines, and nothing else. A tool that's only used for building isn't credited, and can't block a
   product.
2. A license that the policy forbids is never chosen, whatever the rulings say.
3. The chosen licenses are a choice that the component really offers, and the policy prefers no other.
   The offer is its `license` field, or the `means` of the ruling that replaces that. The policy
   includes the exceptions that apply to that component in that product.
4. Two license texts are printed as one only when they differ in nothing but spacing.
5. A product that ships a component with no acceptable choice is blocked, and gets no file. After a run
   that exits with 0 or 1, every case is in `UNRESOLVED.txt`, and the folder has no *obsolete* file:
   neither a blocked product's earlier file nor a leftover. README.md says what a leftover is.
6. No file is removed but an obsolete one and the old `UNRESOLVED.txt`.
7. A finding or an exception affects only its own component, and an exception only its own products.
   Neither lets anything through once the `license` field has changed.
8. No spelling is accepted whose `written` names a forbidden license. README.md says when it does.
9. A ruling's reason never reaches a notices file.
10. With `--product`, only the named product's notices are written, and its file is, byte for byte, the
    one that a full run would write.
11. A `--product` run that exits with 0 or 1 names each other product's file that it removed, and none
    that it didn't, provided that the summary can be written.
12. Each file that the summary says was written exists under exactly that name, except that a disk that
    ignores case may keep a replaced file's spelling.

## Other rules
These are the ones that neither SPEC.md nor README.md gives.

### Licenses and texts
- License names and operators ignore case. Component names are matched exactly, so `zlib`, `Zlib` and
  `zlib ` are three components.
- A license expression with about 1,000 levels of parentheses, or more, counts as unreadable.
- If a chosen license has no text, a less preferred one isn't tried in its place.
- Blank means nothing but spaces, control characters and invisible ones, such as a byte-order mark. The
  standard text doesn't stand in for a component's blank one.
- A no-break space, another Unicode space or a vertical tab isn't spacing. "a b" differs from "ab" in
  its words.

### The files' contents
- Credits are sorted by name, ignoring ASCII case. Copyright lines and licenses keep their order. A
  license that an expression names twice has its first place and its last spelling.
- Merged texts are printed as the first credit that uses them has them, even under different license
  names.
- A component's first problem is the only one that's reported for it. A license that an exception allows
  isn't among a case's licenses that are "Not in the policy".

### What's accepted and refused
- A component may have no copyright lines, and links may form cycles.
- A component that doesn't ship may have any license or none, and `builds_with` may name anything.
  But a malformed entry, as with `"license": null`, stops the run whether or not it ships.
- The whole run is refused for:
  - an unknown or repeated option, field or name
  - a name or a copyright line that's blank or isn't one line
  - a product's name that has a slash or a backslash, or two that differ only in case or in spaces at
    either end
  - a text that's filed under a name like `Apache 2.0`, which isn't one license
  - a license that the policy prefers twice, or both prefers and forbids
  - an input that's in the place of `UNRESOLVED.txt` or of any product's file
- A refusal shows a character from U+10FE80 to U+10FEFF as `\x{80}` to `\x{ff}`.
- A product's name that looks like an option has to be joined to it, as in `--product=-lite`.

### Rulings
- A ruling is refused if a field is `null`, if it mixes the fields of two kinds, or if it names a
  component or a product that's blank or isn't one line. `products` may name one product twice.
- Two exceptions for one component and license are refused even if they differ in `written`, in
  `products` or in the case of `allow`.
- A refusal for a ruling's JSON gives its line, and only about the first 100 bytes of its name.
- `allow` is a license's name, as in the policy, so `(MIT)` is refused. `written` and `means` are
  expressions, so there `(MIT)` is one license, and a text can move from it or to it.
- A component's own text moves to `means` even if it's blank, but a standard text never does. If the
  component already has one for `means`, even a blank one, the text for `written` stays, and blocks.
- An exception counts as used even if its component then blocks the product over a text.

### The output folder
- Each file is replaced whole. A run that's killed may leave a hidden draft in the folder, which stays
  until that file is next saved.
- No link in the folder is followed. One in place of a blocked product's file is removed, and one in
  place of a ready product's makes the run fail.
- A leftover's X needn't be a name that a product could have. It may be empty, or not UTF-8. It's
  printed as it is, except that each invalid byte shows as a private-use character.
- A run that fails while the old `UNRESOLVED.txt` is still there changes no file. If its removal fails,
  and the disk can't say whether it's there either, it's taken to be there.
- Otherwise a failure in clearing the folder doesn't stop the other removals. The run then saves nothing,
  prints no summary, reports the first failure and exits with 3. That's so, with or without `--product`, if:
  - removing `UNRESOLVED.txt` reports an error, but it has gone or there was none
  - the folder can't be listed. A run that may not list it can't lock it either, so it doesn't wait for
    its turn
  - a file that might be a leftover can't be read
  - any obsolete file can't be removed
  - the disk can't say whether a blocked product has a file, where `--product` names another
