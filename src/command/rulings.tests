// What rulings do to a run's files and its summary.
import io
import server/scenarios { CommandResult, read_file, run_command, write_file }
import ../fixtures { exception, finding, spelling }
import ../main {
  app_and_sdk, credited_under, old_notices, outputs, ruled, with_tool, write_inventory,
  write_rulings,
}

test "a spelling resolves a case, or is named in the case that's left" with scenarios {
  with_tool(() => {
    write_inventory(
      app_and_sdk,
      `"zip": {"license": "Expat", "copyrights": ["(c) Ann"]}, "packer": {"license": "v3"}`,
    )
    write_file(
      "rulings.json",
      `
        {"L-1": {"written": "Expat", "means": "MIT", "reason": "Privileged advice."},
        "L-2": {"written": "v3", "means": "(GPL-3.0-only)", "reason": "Privileged advice."}}
        `,
    )
    expect run_command(ruled).exit_code == 1
    expect outputs() is [some(app), none, some(list)]
      and app.contains("zip\n  (c) Ann\n  License: MIT (text 1)\n")
      and not app.contains("Privileged")
      and list == """
        sdk is blocked by 1 component
          packer
            No acceptable choice in "(GPL-3.0-only)". Forbidden: GPL-3.0-only.
            Read by ruling L-2.
            Shipped by: the product itself

        """
  })
}

test "spellings and findings are reported in file order, with products in inventory order"
    with scenarios {
  with_tool(() => {
    write_inventory(
      `
        "sdk": {"ships": ["http"]},
        "desktop": {"ships": ["http", "zip", "bare"]}
        `,
      `
        "http": {"license": "Apache 2.0"},
        "zip": {"license": "BSD", "copyrights": ["Copyright 2020 Ann Lee"],
          "texts": {"BSD": "Ann Lee permits redistribution."}},
        "bare": {"copyrights": ["Copyright 2021 Bo Chen"]}
        `,
    )
    write_rulings([
      spelling("apache", "Apache 2.0", means: "Apache-2.0"),
      spelling("bsd", "BSD", means: "MIT"),
      finding("L-7", "zip", "BSD", means: "BSD-3-Clause"),
      finding("L-2", "bare", "", means: "MIT"),
      finding("L-9", "gone", "", means: "MIT"),
    ])
    expect run_command(ruled) == CommandResult {
      stdout: """
        sdk: credited 1 component in NOTICES-sdk.txt
        desktop: credited 3 components in NOTICES-desktop.txt
        ruling apache: used in sdk, desktop
        ruling bsd: unused
        ruling L-7: used in desktop
        ruling L-2: used in desktop
        ruling L-9: unused

        """,
    }

    expect ["http", "bare", "zip"].map(name => credited_under("desktop", name))
      == ["Apache-2.0", "MIT", "BSD-3-Clause"]
    expect read_file("out/NOTICES-desktop.txt") is some(page)
      and page.ends_with("\n\nAnn Lee permits redistribution.\n")
      and not page.contains("Redistribution is permitted.")
  })
}

test "an exception is used only where it's needed, even in a product that's blocked"
    with scenarios {
  with_tool(() => {
    write_inventory(
      `
        "desktop": {"ships": ["font", "dual"]},
        "sdk": {"ships": ["font"]},
        "web": {"ships": ["font", "icons"]}
        `,
      `
        "font": {"license": "OFL-1.1"},
        "icons": {"license": "OFL-1.1"},
        "dual": {"license": "MPL-2.0 OR MIT"}
        `,
    )
    write_rulings([
      exception("fonts", "font", "OFL-1.1", allow: "ofl-1.1", products: [
        "web", "desktop", "mobile",
      ]),
      exception("mpl", "dual", "MPL-2.0 OR MIT", allow: "MPL-2.0", products: ["desktop"]),
    ])
    expect run_command(ruled) == CommandResult {
      exit_code: 1,
      stdout: """
        desktop: credited 2 components in NOTICES-desktop.txt
        sdk: BLOCKED by 1 component, see UNRESOLVED.txt
        web: BLOCKED by 1 component, see UNRESOLVED.txt
        ruling fonts: used in desktop, web
        ruling mpl: unused

        """,
    }

    expect ["font", "dual"].map(name => credited_under("desktop", name)) == ["OFL-1.1", "MIT"]
  })
}

test "a stale finding blocks what ships it, and a stale exception only lapses" with scenarios {
  with_tool(() => {
    write_inventory(
      `
        "desktop": {"ships": ["zip"]},
        "sdk": {"ships": ["font"], "builds_with": ["packer"]}
        `,
      `
        "zip": {"license": "MIT"},
        "font": {"license": "MIT"},
        "packer": {"license": "GPL-3.0-only"}
        `,
    )
    write_rulings([
      finding("L-7", "zip", "BSD", means: "BSD-3-Clause"),
      exception("fonts", "font", "OFL-1.1", allow: "OFL-1.1", products: ["sdk"]),
      finding("L-8", "packer", "", means: "MIT"),
    ])
    write_file("out/NOTICES-old.txt", old_notices("old"))
    write_file("out/NOTICES-desktop.txt", old_notices("desktop"))
    expect run_command(ruled) == CommandResult {
      exit_code: 1,
      stdout: """
        desktop: BLOCKED by 1 component, see UNRESOLVED.txt
        sdk: credited 1 component in NOTICES-sdk.txt
        old: not in the inventory, removed NOTICES-old.txt
        ruling L-7: stale
        ruling fonts: stale
        ruling L-8: stale

        """,
    }

    expect io.list_names("out") == ["NOTICES-sdk.txt", "UNRESOLVED.txt"]
    expect read_file("out/UNRESOLVED.txt") == """
      desktop is blocked by 1 component
        zip
          Ruling L-7 is stale: it was made for "BSD", not "MIT".
          Shipped by: the product itself

      """
  })
}

test "a ruling that's used needn't resolve its case" with scenarios {
  with_tool(() => {
    write_inventory(
      `
        "a": {"ships": ["gpl"]},
        "b": {"ships": ["chain"]},
        "c": {"ships": ["lower"]},
        "d": {"ships": ["bought"]},
        "e": {"ships": ["texted"]}
        `,
      `
        "gpl": {"license": "GPLv3"},
        "chain": {"license": "Expat License"},
        "lower": {"license": "apache 2.0"},
        "bought": {"license": "GPL-3.0-only"},
        "texted": {"license": "GPL-3.0-only", "texts": {"GPL-3.0-only": "Copyleft."}}
        `,
    )
    write_rulings([
      spelling("gpl", "GPLv3", means: "GPL-3.0-only"),
      spelling("long", "Expat License", means: "Expat"),
      spelling("short", "Expat", means: "MIT"),
      spelling("apache", "Apache 2.0", means: "Apache-2.0"),
      finding("L-3", "bought", "GPL-3.0-only", means: "GPL-3.0-only OR MIT"),
      finding("L-4", "texted", "GPL-3.0-only", means: "MIT"),
    ])
    expect run_command(ruled) == CommandResult {
      exit_code: 1,
      stdout: """
        a: BLOCKED by 1 component, see UNRESOLVED.txt
        b: BLOCKED by 1 component, see UNRESOLVED.txt
        c: BLOCKED by 1 component, see UNRESOLVED.txt
        d: credited 1 component in NOTICES-d.txt
        e: BLOCKED by 1 component, see UNRESOLVED.txt
        ruling gpl: used in a
        ruling long: used in b
        ruling short: unused
        ruling apache: unused
        ruling L-3: used in d
        ruling L-4: used in e

        """,
    }

    expect credited_under("d", "bought") == "MIT"
  })
}

test "allowed licenses rank in file order, among those that a spelling offers" with scenarios {
  with_tool(() => {
    write_inventory(
      `
        "desktop": {"ships": ["pair"]},
        "sdk": {"ships": ["pair"]}
        `,
      `
        "pair": {"license": "MPL/OFL"}
        `,
    )
    write_rulings([
      exception("ofl", "pair", "MPL/OFL", allow: "OFL-1.1", products: ["desktop"]),
      exception("mpl", "pair", "MPL/OFL", allow: "MPL-2.0", products: ["sdk", "desktop"]),
      spelling("slash", "MPL/OFL", means: "MPL-2.0 OR OFL-1.1"),
    ])
    expect run_command(ruled) == CommandResult {
      stdout: """
        desktop: credited 1 component in NOTICES-desktop.txt
        sdk: credited 1 component in NOTICES-sdk.txt
        ruling ofl: used in desktop
        ruling mpl: used in sdk
        ruling slash: used in desktop, sdk

        """,
    }

    expect ["desktop", "sdk"].map(name => credited_under(name, "pair")) == ["OFL-1.1", "MPL-2.0"]
  })
}

test "a finding may name a forbidden license, and a spelling may name one that's like it"
    with scenarios {
  with_tool(() => {
    write_inventory(
      `"desktop": {"ships": ["packer", "codec", "font"]}`,
      `
        "packer": {"license": "GPL-3.0-only/MIT"},
        "codec": {"license": "LGPL-3.0-only/MIT"},
        "font": {"license": "GPLv3 or Expat License"}
        `,
    )
    write_rulings([
      finding("L-1", "packer", "GPL-3.0-only/MIT", means: "GPL-3.0-only OR MIT"),
      spelling("L-2", "LGPL-3.0-only/MIT", means: "LGPL-3.0-only OR MIT"),
      spelling("L-3", "GPLv3 or Expat License", means: "GPL-3.0-only OR MIT"),
    ])
    expect run_command(ruled) == CommandResult {
      stdout: """
        desktop: credited 3 components in NOTICES-desktop.txt
        ruling L-1: used in desktop
        ruling L-2: used in desktop
        ruling L-3: used in desktop

        """,
    }
  })
}
