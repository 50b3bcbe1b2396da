# Reviews

## 2027-01-07, second review, at 260cf5d
**Two bugs, both small and unlikely.** Neither gets a wrong credit into a file.

### Bugs
1. **One disk error leaves a blocked product's file and every leftover in place.**
   - *Input:* do a full run for desktop, sdk and old. Then drop old, give sdk a forbidden component, and
     run again while the sync that follows the removal of `UNRESOLVED.txt` fails. That's the second sync:

         strace -f -o trace -e inject=fsync:error=EIO:when=2 tmp/main i.json --policy p.json --out out

   - *Right answer:* exit 3, with `NOTICES-sdk.txt` and `NOTICES-old.txt` gone. README.md calls it proved
     that "once the old `UNRESOLVED.txt` is gone, even a run that fails tries to remove every blocked
     product's file", and the leftovers ticket has the other removals tried when one fails.
   - *What it did:* exit 3, and `UNRESOLVED.txt` is gone, but both files stay. The trace shows no attempt
     to remove either. If the third sync fails instead, both go. Exit 3 does warn against releasing.
2. **A product whose name has one of a few private-use characters gets a file under another name.**
   - *Input:* `{"products": {"a\udbff\ude80": {}}, "components": {}}`, which has U+10FE80. I don't expect
     a real product to have such a name. U+F8FF, Apple's logo, works.
   - *Right answer:* README.md gives each product `NOTICES-PRODUCT.txt`, and has `--product` accept its
     exact name. Refusing the name with exit 2 would be fair too.
   - *What it did:* exit 0, with a summary that names a file that isn't there. The real one has the single
     byte 0x80 in place of that character. `--product` with the exact name exits with 2, and once the
     product is dropped its file stays, unmentioned.

### For the owner to decide
I saw each of these, and none breaks a written rule. Worst first:

1. **A finding that blocks a component stops doing so when its version changes.** README.md suggests
   putting the version in the name. Record that `zip 1.0`'s `MIT` means `MIT AND GPL`, which blocks it.
   Once it's `zip 1.1`, it's credited under MIT with exit 0, and the only sign is `ruling L-1: unused`.
   Leaving out `--rulings` lets `zip 1.0` through too, with no sign. Should such a finding fail the run?
2. **A slow run can undo a newer one.** Start a run, and delay it after it has read its inputs. Forbid
   MIT, and run again, which blocks the product and exits with 1. The first run then writes the product's
   file, under MIT, and an empty `UNRESOLVED.txt`. Should a run take its turn before it reads?
3. **Making a signed-off file read-only stops a full run, but doesn't protect the file.** A full run exits
   with 3 even if that file wouldn't change, and the later products' files aren't written. But once its
   product is blocked, `--product` for another one deletes it, and exits with 0.
4. **A lost summary goes unreported if a product is blocked.** With stdout on a full disk the exit is 1,
   not 101, and stderr is empty. So nothing tells of the leftovers that were removed.

README.md's figure for memory is also low where credits, and not texts, fill the files. 100 products that
share 50,000 components have 340 MB of files, and took 1.4 GB.

### What I tried
- **Permissions,** with root's overrides dropped: eight modes of the output folder, three of each kind of
  file in it, unreadable inputs and parent folders, another owner's files, and four umasks.
- **A failure of each file system call in turn,** with six errors, in a full run and with `--product`:
  2,124 runs. No file was torn, no exit 0 or 1 left a wrong folder, and no exit 2 changed a file. Also a
  simulated disk with no locks or no syncs, which gives exit 3.
- **Paths and options:** `..` after a link, odd characters in `--out`, one output folder inside another,
  a deleted working folder, slow pipes, stdout sent into the folder, and empty or shortened options.
- **Names** at the disk's length limit, or that differ only in how an accent is typed.
- **15,000 damaged copies of the example's three files,** and JSON of the wrong shape, in UTF-16, or with
  names repeated by escapes. None crashed it, and none that wasn't JSON was accepted.
- **703 real copyright files from Debian's packages,** each with a respaced twin. Every line was kept, and
  they merged into the right 371 texts.
- **Size:** 100 products with real license texts, 5,000 exceptions under a policy of 800 licenses, a text
  of 100 MB, a million copyright lines, and a folder of 200,000 other files. The slowest was 100 products
  that share 2,000 different texts of 11 KB: 20 seconds and 2.6 GB, with `--product`.

I didn't try a disk that ignores case either, since that needs a mount.

## 2027-01-07, at 23373b5
**No bug found.**

### For the owner to decide
README.md or NOTES.md already names each of these. I saw each one, and each could hurt. Worst first:

1. **Releasing one product can delete another's signed-off file, without a word.** Give sdk a component
   that needs an exception, and do a full run with `--rulings`. Then run `--product desktop` and leave
   out `--rulings`, since desktop needs none. It prints only desktop's line and exits with 0, and
   `NOTICES-sdk.txt` is gone. Only `UNRESOLVED.txt` shows that sdk is blocked. A new forbidden component
   in sdk does the same, and then today's inventory can't bring the file back. The `--product` ticket
   says that the other products' files stay, but the leftovers ticket says that a blocked product keeps
   none, so I don't count it as a bug. Should the file stay? If not, should the run say that it went?
2. **Nothing shows that another product's file is out of date.** sdk is credited under MIT, from
   `MIT OR Zlib`. Forbid MIT, add a component to sdk, and run `--product desktop`. The exit is 0 and
   `UNRESOLVED.txt` is empty, while `NOTICES-sdk.txt` still names MIT and lacks the new component. The
   ticket asks for that file to stay. Should the run warn of it?
3. **Rulings can get close to a forbidden license.** With `GPL-3.0-only` forbidden, an exception may
   allow `GPL-3.0-only+` or `GPL-3.0-only WITH x`, which is then credited. And a spelling may turn
   `GPL-3.0-only, MIT`, which can't be read, into `MIT` for every component, with no finding.
4. **A spelling can print one license's text under another's name.** If the policy doesn't list
   `SSPL-1.0`, a spelling of it as `MIT` prints the component's own SSPL text under `Text 1: MIT`.
5. **A renamed product's old file stays if an editor gave it a byte-order mark.** It's no longer a
   leftover, so the run exits with 0 and doesn't mention it.
6. **Another product can still fail a release.** If sdk is blocked and `NOTICES-sdk.txt` is a folder with
   something in it, `--product desktop` exits with 3, and desktop's file isn't written.
7. **A killed run's hidden draft outlives its product's file.** `.NOTICES-sdk.txt.….saving~` stays once
   sdk is blocked, so packaging that copies the whole folder would take it along.

### What I tried
- **A model of my own,** which tries every set of licenses. It agreed with 6,000 random runs, four to a
  folder, on credits, texts, cases, files, summary and exit code. They had all three kinds of ruling,
  stale ones, dropped products and `--product`.
- **Text:** odd product names, with and without `--product`; 25 odd license expressions; texts that differ
  in each kind of space; lines and texts that look like the file's own layout; and JSON that's cut short,
  doubled, not UTF-8, or has repeated names or nulls.
- **Files:** inputs from pipes and through links; an input in the place of an output; an output folder
  that's a link, `.` or not yet there; hard links; a limit on file size; and a full or closed stdout.
- **Eight releases at once, four full runs at once, and 80 kills.** Every file was whole, and a folder
  with `UNRESOLVED.txt` never held a mix of two full runs.
- **Size:** 300,000 components in a cycle, 4 million links, 5,000 products, 20,000 different texts and
  an offer of 3,000 licenses. None took over four seconds. Texts that all differ need more memory than
  README.md's example: 5,000 of them (50 MB) took 410 MB.

I didn't try unreadable files or folders, since I ran as root, or a disk that ignores case.
