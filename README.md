# Third Party Notices

Before you release a product, you have to credit all the borrowed code in it. This command writes
those credits, as one notices file for each of your products. It finds the components that really
ship, chooses among their licenses by your policy, and prints each shared license text once. If a
component can't be credited, its product is *blocked*: it gets no file, and you're told why.

## A first run
The command needs two files. The *inventory* lists your products, the components that they use, and
the licenses' texts. This is [example/inventory.json](example/inventory.json):

    {
      "products": {
        "desktop": {"ships": ["widgets 4.2"], "builds_with": ["packer 9.0"]},
        "sdk": {"ships": ["squeeze 1.3", "packer 9.0"]}
      },
      "components": {
        "widgets 4.2": {
          "license": "GPL-3.0-only OR MIT",
          "copyrights": ["Copyright 2019 Ann Lee", "Copyright 2024 Widget Works"],
          "ships": ["squeeze 1.3"]
        },
        "squeeze 1.3": {
          "license": "(Apache-2.0 OR MIT) AND Zlib",
          "copyrights": ["Copyright 2021 Bo Chen"],
          "texts": {"MIT": "Permission is hereby granted,\n  free of charge, ..."}
        },
        "packer 9.0": {"license": "GPL-3.0-only"}
      },
      "texts": {
        "MIT": "Permission is hereby granted, free of charge, ...",
        "Zlib": "This software is provided 'as-is', ..."
      }
    }

The *policy* lists the licenses that you accept, best first, and those that you forbid. This is
[example/policy.json](example/policy.json):

    {
      "prefer": ["MIT", "BSD-3-Clause", "Zlib", "Apache-2.0"],
      "forbid": ["GPL-3.0-only", "AGPL-3.0-only"]
    }

Build the command and run it, from the top of this project:

    stet build
    tmp/main example/inventory.json --policy example/policy.json --out tmp/notices

It prints this summary, and exits with 1 because a product is blocked:

    desktop: credited 2 components in NOTICES-desktop.txt
    sdk: BLOCKED by 1 component, see UNRESOLVED.txt

desktop ships widgets, which brings squeeze along. It only builds with packer, so packer isn't
credited. The two MIT texts differ only in spacing, so `tmp/notices/NOTICES-desktop.txt` has just one:

    Third-party notices for desktop

    It includes the components below. The texts of their licenses follow the list.

    squeeze 1.3
      Copyright 2021 Bo Chen
      License: MIT (text 1)
      License: Zlib (text 2)

    widgets 4.2
      Copyright 2019 Ann Lee
      Copyright 2024 Widget Works
      License: MIT (text 1)

    ==============================================================================
    Text 1: MIT
    ==============================================================================

    Permission is hereby granted,
      free of charge, ...

    ==============================================================================
    Text 2: Zlib
    ==============================================================================

    This software is provided 'as-is', ...

**Give each inventory its own output folder,** because a run removes the notices of products that its
inventory doesn't have.

## Resolving a case
sdk does ship packer, whose only license is forbidden. `tmp/notices/UNRESOLVED.txt` lists that case:

    sdk is blocked by 1 component
      packer 9.0
        No acceptable choice in "GPL-3.0-only". Forbidden: GPL-3.0-only.
        Shipped by: the product itself

Say that you look into it, and find that its author offers MIT too. Record that as a *ruling*, as in
[example/rulings.json](example/rulings.json):

    {
      "L-3": {
        "component": "packer 9.0",
        "written": "GPL-3.0-only",
        "means": "GPL-3.0-only OR MIT",
        "reason": "Its README also offers MIT."
      }
    }

Then run the command again, with the rulings:

    tmp/main example/inventory.json --policy example/policy.json --out tmp/notices --rulings example/rulings.json

Now both products get their files, and it exits with 0:

    desktop: credited 2 components in NOTICES-desktop.txt
    sdk: credited 2 components in NOTICES-sdk.txt
    ruling L-3: used in sdk

## Releasing one product
`--product NAME` writes the notices of just that product, and another product's cases don't make it
exit with 1. This run leaves out the rulings, so sdk is blocked again:

    tmp/main example/inventory.json --policy example/policy.json --out tmp/notices --product desktop

It exits with 0, and says that sdk lost the file that the last run wrote:

    desktop: credited 2 components in NOTICES-desktop.txt
    sdk: BLOCKED by 1 component, removed NOTICES-sdk.txt

- NAME must be a product's name in the inventory exactly, in case too, or the run is refused.
- That product gets the same file or cases, and the same summary line, as in a full run.
- The other products get no new file. Their files stay as they are, even if they're out of date, but
  **one that's blocked still loses its file.** A link or an empty folder in its place counts as its file.
- Another product only gets a summary line if this run removed its file. Those lines come right after
  the named product's, in inventory order.
- `UNRESOLVED.txt` has every product's cases, so it needn't be empty after exit 0.
- The run refuses the same input as a full run does, removes the same [leftovers](#the-output), and
  prints the same lines for the rulings.

## The inventory
The inventory is a JSON object with these fields:

| Field | What it holds |
|-|-|
| `products` | Each product, by name. It may have `ships` and `builds_with`. |
| `components` | Each component, by name. Put the version in the name, if you want it shown. |
| `texts` | The standard text of each license, by the license's name. |

A product's name becomes part of its file's name. So the run is refused, even with `--product` for
another, if any has more than 243 bytes of UTF-8, or a character from U+10FE80 to U+10FEFF.

A component may have these fields:

| Field | What it holds |
|-|-|
| `license` | Its choices, such as `MIT OR (Apache-2.0 AND Zlib)`. AND binds more tightly than OR. |
| `copyrights` | Its copyright lines. |
| `texts` | Its own text of a license, which replaces the standard one. |
| `ships` | The components that go along wherever it ships. |
| `builds_with` | The tools that only build it. These links aren't followed. |

## The policy
The policy is a JSON object. `prefer` lists all the acceptable licenses, best first, and `forbid` lists
those that are never chosen. A license in neither list is only chosen if a ruling allows it.

Of a component's acceptable choices, the best is the one that does without the least preferred license,
then without the next, and so on. So two well-liked licenses beat one that's liked less than either.

`A+` and `A WITH B` are licenses of their own. What the policy says of `A` doesn't apply to them.

## The rulings
The file that `--rulings` names is a JSON object of rulings, by name. Each has a `reason`, which is
never printed, and the fields of one of these kinds:

| Kind | Its fields | What it does |
|-|-|-|
| spelling | `written`, `means` | It reads any component's license as the expression in `means`. |
| finding | `component`, `written`, `means` | It does so for one component, and overrides a spelling. |
| exception | `component`, `written`, `allow`, `products` | It makes one license acceptable for that component, in the products that it lists. |

- A ruling applies only where the component's whole `license` field in the inventory equals `written`,
  byte for byte. A missing field counts as empty. Rulings may name components and products that the
  inventory lacks.
- `means` replaces the field for choosing, texts and credits, and isn't replaced again. It may name
  forbidden licenses, which still aren't chosen. A case that's left quotes `means`, and has the line
  `Read by ruling NAME.`
- If `written` and `means` are each one license, and the policy lists `written` in neither list, the
  component's own text for it moves to `means`, unless it has one there too.
- Allowed licenses rank after all of `prefer`, in file order. One that's in `prefer` keeps its place.
- A finding or an exception is *stale* if its component is in the inventory with another field. A stale
  exception doesn't apply. A stale finding blocks each product that ships the component, ahead of its
  other problems, and that component uses no ruling.

The summary ends with a line for each ruling, in file order, which doesn't change the exit code:

| Line | When |
|-|-|
| `ruling NAME: used in desktop, sdk` | These products, blocked or not, ship a component whose field it replaces. For an exception, the component's best choice there has its license, and `prefer` doesn't. |
| `ruling NAME: stale` | It's stale, even if its component doesn't ship. |
| `ruling NAME: unused` | It's neither used nor stale. |

The run is refused, and names a ruling at fault, if the file has any of these:
- a missing, unknown or repeated field, or a repeated name
- a name or a reason that's blank or isn't one line
- an unreadable `means`, or an empty `products`
- an `allow` that's forbidden, or isn't one license
- a spelling whose `written` is blank or names a forbidden license, whatever its `means`, since those
  need a finding
- two spellings of one `written`, two findings for one component, or two exceptions for one component
  and license

A `written` that can't be read, such as `GPL-3.0-only, MIT`, names a forbidden license if that name
appears in it, ignoring case and extra spacing, with no ASCII letter or digit right before or after.
**Another wording, such as `GPLv3`, isn't recognized,** so a spelling of that is accepted.

## The output
In a full run each product gets `NOTICES-PRODUCT.txt`, unless it's blocked, which also removes its
earlier file. `UNRESOLVED.txt` says what blocks each product, and is empty if nothing does. A product
is blocked by a shipped component that:
- has no acceptable choice, no license, or a license that can't be read
- isn't in the inventory, or has a stale finding
- lacks the text of a chosen license, or has a text for a license that it doesn't offer

`UNRESOLVED.txt` is removed first and saved last, so a folder without it holds an unfinished run.

A run also removes each *leftover*, which is the notices file of a product that the inventory doesn't
have. To count as one, it must be a regular file, directly in the folder, named `NOTICES-X.txt`, where
no product is named exactly X. Its first line must be exactly `Third-party notices for X`, and end in
LF or CRLF. One UTF-8 byte-order mark at the very start is ignored. Each leftover gets a summary line
after the products', in byte order of X:

    desktop: not in the inventory, removed NOTICES-desktop.txt

That doesn't change the exit code or `UNRESOLVED.txt`. Anything else that belongs to no product is
left alone, such as a handwritten file, a copy under another name, a folder or a link.

| Exit code | Meaning |
|-|-|
| 0 | Every product has its file. With `--product`, the named one has. |
| 1 | Some product is blocked. The others have their files. With `--product`, the named one is blocked. |
| 2 | An option or an input file is wrong. Nothing was changed. |
| 3 | The output couldn't be written, or the folder couldn't be cleared of leftovers. Don't release from that folder. |
| 101 | The summary couldn't be printed, or the program crashed. |
| 141 | The summary went to a closed pipe, whether or not a product is blocked. |

## Limits
- A finding is for one exact name. One that blocks `zip 1.0` doesn't block `zip 1.1`, and only shows
  as unused.
- Runs that share an output folder take turns, but a run reads its inputs before it takes its turn.
  So a slow run can undo a newer one.
- A read-only notices file stops a run that would save it, but it's still removed when its product is
  blocked.
- If the summary can't be written, as on a full disk, a run that would exit with 1 still does, and its
  "removed" lines are lost.
- On a disk that ignores case, a replaced file may keep its old spelling, such as `NOTICES-SDK.txt`
  for sdk.

## Time and memory
An inventory of 50,000 components (56 MB) and four products takes one to two seconds and 180 MB. With
three rulings for each component, a run takes one to four seconds, depending on the policy's length,
and 250 MB.

Every product is decided before any file is written, even with `--product`, so memory grows with the
size of all the files together. Where license texts fill the files, a run needs a little more than
they come to: 100 products wrote 480 MB, and took 580 MB. Where credits fill them, it needs over four
times as much: 100 products that share 50,000 components wrote 340 MB, and took over 1.4 GB.

## What's proved, and what's tested
The proofs cover the work between reading the inputs and asking the system to save or remove a file.
They take it as given that the inputs were read correctly, and don't rule out a crash.

They're about a notices file at the time that it's written. One that `--product` leaves alone may lack
a new component, or name a license that has since been forbidden.

These things are proved of a product's credits:
- They cover all that the product's `ships` links lead to, and nothing else. Each component is there
  exactly once, with all its copyright lines.
- No credit names a forbidden license, whatever the rulings say. But `A+` and `A WITH B` are licenses
  of their own, so forbidding `A` forbids neither.
- A credit lists each of its licenses once, and they're the best acceptable choice that the component
  offers.
- What a component offers is its `license` field, or the `means` of a ruling that was made for exactly
  that field. Its own finding comes before a spelling.
- Each credited license is in `prefer`, or is allowed by an exception that names that component, its
  present field and that product. An allowed license ranks after all of `prefer`, whose order stays.
- A shipped component blocks the product, and is among its cases, just when it has no acceptable
  choice, lacks the text of a chosen license, or has a text for a license that it doesn't offer.
  One with no entry, no readable license or a stale finding has no acceptable choice. Nothing else
  blocks a product, so a license that isn't chosen needs no text.
- Each chosen license points to a text with the same words, in the same order, as the component's own
  text for it, or else the standard one. There's no other text, and no two differ only in spaces,
  tabs, line breaks and form feeds.
- A spelling is only accepted if its `written` names no forbidden license, whether or not it can be read.
- A ruling loses none of a component's own texts, and never moves one that's for a license that the
  policy lists.

These things are proved of the output:
- After its opening lines, a notices file has one entry for each credit, with its name, its copyright
  lines, its licenses and their texts' numbers. Then it has each text once, whole and under that
  number, and nothing else. A text's heading names only licenses that use it.
- A notices file is only saved for a product that isn't blocked, and holds that product's own credits.
  What it holds doesn't depend on `--product`.
- With `--product`, no other product's notices are saved, and no file changes unless the inventory has
  a product of exactly that name.
- With or without `--product`, every blocked product's earlier file and every leftover is removed before
  anything is saved. No other file is removed, apart from `UNRESOLVED.txt`.
- With `--product`, the other products that go to the summary are just the blocked ones whose file the
  run saw, and each of those files was removed. Looking before removing, and printing, are only tested.
- A file is taken for a leftover just when it is one, provided that no other program changes the
  folder during the run.
- The old `UNRESOLVED.txt` is gone before anything else is removed or saved, and nothing is saved
  after the new one.
- Once a run has tried to remove the old `UNRESOLVED.txt`, it tries to remove every blocked product's
  file and every leftover that it finds, whatever fails. The one exception is if that first removal
  reports an error, and a look then finds the list still there, or fails too.
- A run that gets as far as reading its inputs exits with 0 only if no product is blocked and every
  file was saved. With `--product`, exit 0 means that the named product isn't blocked, and that its
  file and `UNRESOLVED.txt` were saved.

The rest is only tested:
- **Good input gets its files and exit 0.** No proof says that a run isn't refused, or doesn't fail,
  without cause.
- **The inputs are read correctly.** That covers the options, the JSON, the policy's two lists, and
  which license and component each text belongs to. That a name or a copyright line is one line is
  checked as it's read.
- **A license expression means what it should.** The parser is compared with a second one on every
  sequence of up to seven names, operators and parentheses, and the model below draws longer ones.
- **A blocked product's cases are described correctly.** That covers each reason, who ships the
  component, and the contents of `UNRESOLVED.txt`.
- **Rulings do the rest of what this page says.** That covers which others are refused, that no spelling
  or exception in the file is overlooked, which text moves and where to, the order among allowed
  licenses, and their summary lines.
- A text is blank, and so counts as missing, just when a reader would see nothing. That's tried for
  every character.
- Credits and licenses are in the right order, and a text's heading leaves no license out.
- The files have the right names and folder, the summary is right, and so is the choice among the exit
  codes 1, 2 and 3.
- A product's name that can't be in a file's is refused, which is tried for every character. A product
  that's accepted gets a file of exactly its name.
- No input is overwritten, and `--product` refuses all that a full run does.
- The search for leftovers goes on past a file that can't be read, and a folder that can't be listed
  still loses its blocked products' files.
- Each file is whole after a crash or a disk fault, and two runs at once act as if one ran after the
  other.

A slow model checks the whole command's files, summary and exit code on random inventories of up to
three products. It draws expressions with chains, `WITH` and `+`, names that differ only in case, and
each kind of problem that blocks a product, with and without rulings of each kind. It also renames and
drops products between runs, releases them one at a time, and adds leftovers and files that nearly are.

To check all of that, run `stet prove --thorough` and `stet test --thorough --scripts`.
