# Reviews

## 2027-01-07, at 23373b5
**No bug found.**

### For the owner to decide
README.md or NOTES.md already names each of these. I saw each one, and each could hurt. Worst first:

1. **Releasing one product can delete another's signed-off file, without a word.** Give sdk a component
   that needs an exception, and do a full run with `--rulings`. Then run `--product desktop` and leave
   out `--rulings`, since desktop needs none. It prints only desktop's line and exits with 0, and
   `NOTICES-sdk.txt` is gone. Only `UNRESOLVED.txt` shows that sdk is blocked. A new forbidden component
   in sdk does the same, and then today's inventory can't bring the file back. The `--product` ticket
   says that the other products' files stay, but the leftovers ticket says that a blocked product keeps
   none, so I don't count it as a bug. Should the file stay? If not, should the run say that it went?
2. **Nothing shows that another product's file is out of date.** sdk is credited under MIT, from
   `MIT OR Zlib`. Forbid MIT, add a component to sdk, and run `--product desktop`. The exit is 0 and
   `UNRESOLVED.txt` is empty, while `NOTICES-sdk.txt` still names MIT and lacks the new component. The
   ticket asks for that file to stay. Should the run warn of it?
3. **Rulings can get close to a forbidden license.** With `GPL-3.0-only` forbidden, an exception may
   allow `GPL-3.0-only+` or `GPL-3.0-only WITH x`, which is then credited. And a spelling may turn
   `GPL-3.0-only, MIT`, which can't be read, into `MIT` for every component, with no finding.
4. **A spelling can print one license's text under another's name.** If the policy doesn't list
   `SSPL-1.0`, a spelling of it as `MIT` prints the component's own SSPL text under `Text 1: MIT`.
5. **A renamed product's old file stays if an editor gave it a byte-order mark.** It's no longer a
   leftover, so the run exits with 0 and doesn't mention it.
6. **Another product can still fail a release.** If sdk is blocked and `NOTICES-sdk.txt` is a folder with
   something in it, `--product desktop` exits with 3, and desktop's file isn't written.
7. **A killed run's hidden draft outlives its product's file.** `.NOTICES-sdk.txt.….saving~` stays once
   sdk is blocked, so packaging that copies the whole folder would take it along.

### What I tried
- **A model of my own,** which tries every set of licenses. It agreed with 6,000 random runs, four to a
  folder, on credits, texts, cases, files, summary and exit code. They had all three kinds of ruling,
  stale ones, dropped products and `--product`.
- **Text:** odd product names, with and without `--product`; 25 odd license expressions; texts that differ
  in each kind of space; lines and texts that look like the file's own layout; and JSON that's cut short,
  doubled, not UTF-8, or has repeated names or nulls.
- **Files:** inputs from pipes and through links; an input in the place of an output; an output folder
  that's a link, `.` or not yet there; hard links; a limit on file size; and a full or closed stdout.
- **Eight releases at once, four full runs at once, and 80 kills.** Every file was whole, and a folder
  with `UNRESOLVED.txt` never held a mix of two full runs.
- **Size:** 300,000 components in a cycle, 4 million links, 5,000 products, 20,000 different texts and
  an offer of 3,000 licenses. None took over four seconds. Texts that all differ need more memory than
  README.md's example: 5,000 of them (50 MB) took 410 MB.

I didn't try unreadable files or folders, since I ran as root, or a disk that ignores case.
