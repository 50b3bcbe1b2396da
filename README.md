# notices

Writes a third-party notices file for each of your products. It finds the components that really
ship, chooses among their licenses by your policy, and prints each shared license text once.

    stet build
    tmp/main example/inventory.json --policy example/policy.json --out tmp/notices

The example has one product that's ready and one that's blocked:

    desktop: credited 2 components in NOTICES-desktop.txt
    sdk: BLOCKED by 1 component, see UNRESOLVED.txt

## The inventory
It's a JSON object, as in [example/inventory.json](example/inventory.json).

| Field | What it holds |
|-|-|
| `products` | Each product, by name. It may have `ships` and `builds_with`. |
| `components` | Each component, by name. Put the version in the name, if you want it shown. |
| `texts` | The standard text of each license, by the license's name. |

A component may have these:

| Field | What it holds |
|-|-|
| `license` | Its choices, such as `MIT OR (Apache-2.0 AND Zlib)`. AND binds more tightly than OR. |
| `copyrights` | Its copyright lines. |
| `texts` | Its own text of a license, which replaces the standard one. |
| `ships` | The components that go along wherever it ships. |
| `builds_with` | The tools that only build it. These links aren't followed. |

## The policy

    {"prefer": ["MIT", "Zlib", "Apache-2.0"], "forbid": ["GPL-3.0-only"]}

`prefer` lists all the acceptable licenses, best first. A license in neither list is never chosen.
Of a component's acceptable choices, the best is the one that does without the least preferred
license, then without the next, and so on.

## The output
Each product gets `NOTICES-PRODUCT.txt`, unless it's blocked, which also removes its earlier file.
`UNRESOLVED.txt` says what blocks each product, and is empty if nothing does. A product is blocked by
a shipped component that:
- has no acceptable choice, no license, or a license that can't be read
- isn't in the inventory
- lacks the text of a chosen license, or has a text for a license that it doesn't offer

| Exit code | Meaning |
|-|-|
| 0 | Every product has its file. |
| 1 | Some product is blocked. The others have their files. |
| 2 | An option or an input file is wrong. Nothing was changed. |
| 3 | The output couldn't be written. Don't release from that folder. |

## What's proved, and what's tested
These are proved of the credits that are worked out for a product:
- They cover all that the product's `ships` links lead to, and nothing else. Each component is there
  exactly once, with all its copyright lines.
- No chosen license is forbidden. The chosen ones satisfy the component's offer, are all in `prefer`,
  and no acceptable choice is better.
- A shipped component with no acceptable choice blocks the product, and is among its cases.
- A product isn't blocked if each component that it ships has an acceptable choice, a text for every
  acceptable license that it offers, and none for a license that it doesn't offer. That only the
  chosen licenses need texts is tested.
- Each chosen license points to a text that has the same words, in the same order, as the one that
  was given. No two of a product's texts differ only in spaces, tabs and line breaks.

The rest is only tested: reading the JSON and the license expressions, laying the credits and cases
out as text, saving and removing files, and the exit codes. The tests compare whole files with a slow
model's, and try crashes, disk faults and two runs at once. An inventory of 50,000 components (56 MB)
and four products takes about a second and 280 MB.
