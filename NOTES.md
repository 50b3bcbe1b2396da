# Notes

## Rules that must always hold
Rules 1 to 4 and 6 are about a file as it's written. One that `--product` leaves alone may be out of date.

1. Every component that ships in a product is credited in its file exactly once, with all its
   copyright lines.
2. Nothing else is credited. A tool that's only used for building isn't, and can't block a product.
3. A license that the policy forbids is never chosen, whatever the rulings say.
4. The chosen licenses are a choice that the component really offers, and the policy prefers no other.
   The offer is its `license` field, or the `means` of the ruling that replaces that. The policy
   includes the exceptions that apply to that component in that product.
5. A product that ships a component with no acceptable choice gets no file, and doesn't keep one from
   an earlier run. The case is on the list of unresolved cases.
6. Two license texts are printed as one only when they differ in nothing but spacing.
7. After a run that exits with 0 or 1, the folder has no leftover, and no file for a blocked product.
   README.md says what a leftover is.
8. No file is removed but a leftover, a blocked product's file and the old `UNRESOLVED.txt`.
9. A finding or an exception affects only its own component, and an exception only its own products.
   Neither lets anything through once the `license` field has changed.
10. A ruling's reason never reaches a notices file.
11. With `--product`, the named product's file is, byte for byte, the one that a full run would write.
12. With `--product`, no other product's notices are written.
13. A `--product` run that exits with 0 or 1 names each other product's file that it removed, and none
    that it didn't, provided that the summary can be written.
14. No spelling is accepted whose `written` names a forbidden license. README.md says when it does.
15. Each file that the summary says was written exists under exactly that name, except that a disk
    that ignores case may keep a replaced file's spelling.

## Other rules
- A license that the policy doesn't list isn't acceptable, unless an exception allows it. One
  that's allowed isn't among a case's licenses that are "Not in the policy".
- The best choice does without the least preferred license, then without the next least preferred,
  and so on. So two well-liked licenses beat one that's liked less than either.
- A chosen license with no text blocks the product. A less preferred one isn't tried in its place.
- License names and operators ignore case. Component names are matched exactly, so `zlib`, `Zlib` and
  `zlib ` are three components.
- `A WITH B` is one license, and so is `A+`. The policy has to list each by itself, and what it says of
  `A` doesn't apply to them. So forbidding `A` forbids neither. But in a `written` that can't be read,
  as in `A+, MIT`, they do name `A`.
- A license expression with about 1,000 levels of parentheses, or more, counts as unreadable.
- Spacing means spaces, tabs, line breaks and form feeds. A no-break space isn't spacing, and nor is
  another Unicode space or a vertical tab. "a b" differs from "ab" in its words.
- Merged texts are printed as the first credit that uses them has them, even under different license
  names.
- Blank means nothing but spaces, control characters and invisible ones, such as a byte-order mark. A
  blank text counts as missing, and the standard text doesn't stand in for a component's blank one.
- Credits are sorted by name, ignoring ASCII case. Copyright lines and licenses keep their order.
- A license that an expression names twice is listed once, in its first place and its last spelling.
- A component may have no copyright lines, and links may form cycles.
- A component that doesn't ship may have any license or none, and `builds_with` may name anything.
  But a malformed entry, as with `"license": null`, stops the run whether or not it ships.
- A component's first problem is the only one that's reported for it.
- The whole run is refused for an unknown or repeated option, field or name, a name or copyright line
  that's blank or isn't one line, or a license that the policy prefers twice or both prefers and forbids.
- It's also refused if a product's name has a slash or a backslash, if two differ only in case or in
  spaces at either end, or if the output would overwrite an input.
- A refusal shows a character from U+10FE80 to U+10FEFF as `\x{80}` to `\x{ff}`.
- A text that's filed under a name like `Apache 2.0`, which isn't one license, refuses the run, whatever
  the rulings say.
- A ruling is refused if a field is `null`, if it mixes the fields of two kinds, or if it names a
  component or a product that's blank or isn't one line. `products` may name one product twice.
- Two exceptions for one component and license are refused even if they differ in `written`, in
  `products` or in the case of `allow`.
- `allow` is a license's name, as in the policy, so `(MIT)` is refused. `written` and `means` are
  expressions, so there `(MIT)` is one license, and a text can move from it or to it.
- Only a component's own text moves to `means`, and never a standard one. A blank text moves too. If
  there's already one for `means`, even a blank one, the text for `written` stays, and blocks.
- A refusal for a ruling's JSON gives its line, and only about the first 100 bytes of its name.
- An exception counts as used even if its component then blocks the product over a text.
- A leftover's X needn't be a name that a product could have. It may be empty, or not UTF-8. It's
  printed as it is, except that each invalid byte shows as a private-use character.
- A run that's killed may leave a hidden draft in the folder, which stays until that file is next saved.
- Each file is replaced whole. `UNRESOLVED.txt` is removed first and saved last, so a folder without
  it holds an unfinished run. Runs that share a folder take turns. But one that may not list the
  folder can't lock it, so it makes its removals without waiting, and exits with 3.
- Leftovers and blocked products' files are removed after `UNRESOLVED.txt`, and before anything is saved.
- If the folder can't be listed, a file that might be a leftover can't be read, or a file can't be
  removed, the other removals are still tried. The run then saves nothing, and exits with 3. It reports
  the first failure and prints no summary, so it doesn't name the leftovers that it did remove.
- With `--product`, a blocked product's file that can't be removed gives exit 3 too, whichever product
  it is. So does another's if the disk can't say whether it's there, though its removal is still tried.
  And the run is refused if an input is in the place of any product's file.
- A product's name that looks like an option has to be joined to it, as in `--product=-lite`.
- A run that's refused, or that fails while the old `UNRESOLVED.txt` is still there, changes no file.
- If removing `UNRESOLVED.txt` reports an error but it has gone, or there was none, the other removals
  are still tried. The run then saves nothing, and exits with 3. If the removal itself fails, and the
  disk can't say whether the list is there either, it's taken to be there.
- No link in the output folder is followed. One in place of a blocked product's file is removed, and
  one in place of a ready product's makes the run fail.
