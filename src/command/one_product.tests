// Releasing one product, with `--product`.
import file_details
import io
import server/scenarios { CommandResult, read_file, run_command, write_file }
import ../fixtures { spelling }
import ../main {
  credited_under, files_in_folder, five_products, lenient, old_notices, ruled, run_failing, strict,
  with_tool, write_inventory, write_rulings,
}

const both_ready = `"desktop": {"ships": ["font"]}, "sdk": {"ships": ["zip"]}`
const sdk_blocked = `"desktop": {"ships": ["font"]}, "sdk": {"ships": ["zip", "packer"]}`

const sdk_credited = "sdk: credited 1 component in NOTICES-sdk.txt\n"
const desktop_credited = "desktop: credited 2 components in NOTICES-desktop.txt\n"

const packer_blocks_sdk = """
  sdk is blocked by 1 component
    packer
      No acceptable choice in "GPL-3.0-only". Forbidden: GPL-3.0-only.
      Shipped by: the product itself

  """

type Occupant = nothing | notices | handwritten | link | link_to_nothing | empty_folder

fn Occupant.put_in_place_of(self, product: Str) {
  place: Path = "out/NOTICES-{product}.txt"
  match self {
    :nothing => {}
    :notices => io.save(place, old_notices(product))
    :handwritten => io.save(place, "Signed off.\n")
    :link => file_details.make_symlink("../in.json", place)
    :link_to_nothing => file_details.make_symlink("nothing", place)
    :empty_folder => io.make_folders(place)
  }
}

// Returns the files that a summary says were removed.
fn said_removed(summary: Str) -> List<Text> {
  summary.lines().filter_map(line => copy (try line.cut_text(", removed ").1)).sorted()
}

// Returns the names that the folder had before, and now lacks.
fn gone_of(before: [Text]) -> List<Text> {
  now = io.list_names("out")
  before.filter(name => not now.has(name))
}

test "only the named product gets a file, and it's the one that a full run writes" with scenarios {
  with_tool(() => {
    write_inventory(both_ready)
    expect run_command("{strict} --product sdk") == CommandResult { stdout: sdk_credited }
    expect io.list_names("out") == ["NOTICES-sdk.txt", "UNRESOLVED.txt"]

    alone = read_file("out/NOTICES-sdk.txt")
    expect run_command(strict) == CommandResult { stdout: desktop_credited + sdk_credited }
    expect read_file("out/NOTICES-sdk.txt") == alone
  })
}

test "another product's file stays, even if it's out of date" with scenarios {
  with_tool(() => {
    write_inventory(both_ready)
    for name in ["desktop", "sdk"] { write_file("out/NOTICES-{name}.txt", old_notices(name)) }
    expect run_command("--product sdk {strict}") == CommandResult { stdout: sdk_credited }
    expect credited_under("sdk", "zip") == "MIT"
    expect read_file("out/NOTICES-desktop.txt") == old_notices("desktop")
  })
}

test "another product's case doesn't fail the run, but is listed and costs it its file"
    with scenarios {
  had_file = each(false, true)
  with_tool(() => {
    write_inventory(sdk_blocked)
    if had_file { write_file("out/NOTICES-sdk.txt", old_notices("sdk")) }
    lost = if had_file { "sdk: BLOCKED by 1 component, removed NOTICES-sdk.txt\n" } else { "" }
    expect run_command("{strict} --product desktop")
      == CommandResult { stdout: desktop_credited + lost }
    expect io.list_names("out") == ["NOTICES-desktop.txt", "UNRESOLVED.txt"]
    expect read_file("out/UNRESOLVED.txt") == packer_blocks_sdk
  })
}

test "a named product that's blocked loses its file, and exits with 1" with scenarios {
  with_tool(() => {
    write_inventory(sdk_blocked)
    for name in ["desktop", "sdk"] { write_file("out/NOTICES-{name}.txt", old_notices(name)) }
    expect run_command("{strict} --product sdk")
      == CommandResult { exit_code: 1, stdout: "sdk: BLOCKED by 1 component, see UNRESOLVED.txt\n" }
    expect files_in_folder() == Map.of_pairs([
      ("NOTICES-desktop.txt", old_notices("desktop")),
      ("UNRESOLVED.txt", packer_blocks_sdk),
    ])
  })
}

test "naming a product doesn't change the leftovers or the rulings' lines" with scenarios {
  with_tool(() => {
    write_inventory(`"desktop": {"ships": ["http"]}, "sdk": {"ships": ["zip"]}`)
    write_rulings([
      spelling("L-1", "Apache 2.0", means: "Apache-2.0"),
      spelling("L-2", "MIT License", means: "MIT"),
    ])
    for name in ["desktop", "studio"] { write_file("out/NOTICES-{name}.txt", old_notices(name)) }
    expect run_command("{ruled} --product sdk") == CommandResult {
      stdout: """
        sdk: credited 1 component in NOTICES-sdk.txt
        studio: not in the inventory, removed NOTICES-studio.txt
        ruling L-1: used in desktop
        ruling L-2: unused

        """,
    }

    expect io.list_names("out") == ["NOTICES-desktop.txt", "NOTICES-sdk.txt", "UNRESOLVED.txt"]
    expect read_file("out/NOTICES-desktop.txt") == old_notices("desktop")
  })
}

test "anything but one product's exact name is refused, and no file changes" with scenarios {
  name = each("Desktop", "desktop ", "desk", "", "studio", "../sdk", `a "b" \c`, "x".repeat(500))
  with_tool(() => {
    write_inventory(both_ready)
    write_file("out/NOTICES-studio.txt", old_notices("studio"))
    expect run_command("{strict} --product '{name}'") == CommandResult {
      exit_code: 2,
      stderr: "notices: in.json: no product is named \"{name}\"\n",
    }

    expect run_command("{strict} --product desktop --product sdk")
      == CommandResult { exit_code: 2, stderr: "notices: --product was given twice (see --help)\n" }
    expect files_in_folder() == Map.of_pairs([("NOTICES-studio.txt", old_notices("studio"))])
  })
}

test "only a blocked product's obstacle stops another's release" with scenarios {
  with_tool(() => {
    write_file("out/NOTICES-sdk.txt/inside", "mine")
    expect run_command("{lenient} --product app")
      == CommandResult { stdout: "app: credited 1 component in NOTICES-app.txt\n" }
    expect run_command("{strict} --product app") == CommandResult {
      exit_code: 3,
      stderr: "notices: the output is incomplete: out/NOTICES-sdk.txt: the folder isn't empty\n",
    }
  })
}

test "a release names the other products whose files it removed, and says so once" with scenarios {
  with_tool(() => {
    write_inventory(five_products)
    write_rulings([spelling("L-1", "MIT License", means: "MIT")])
    for name in ["sdk", "cli", "agent", "old"] {
      write_file("out/NOTICES-{name}.txt", old_notices(name))
    }

    expect run_command("{ruled} --product desktop") == CommandResult {
      stdout: """
        desktop: credited 1 component in NOTICES-desktop.txt
        sdk: BLOCKED by 1 component, removed NOTICES-sdk.txt
        cli: BLOCKED by 2 components, removed NOTICES-cli.txt
        old: not in the inventory, removed NOTICES-old.txt
        ruling L-1: unused

        """,
    }

    expect io.list_names("out") == ["NOTICES-agent.txt", "NOTICES-desktop.txt", "UNRESOLVED.txt"]
    expect read_file("out/NOTICES-agent.txt") == old_notices("agent")
    expect run_command("{strict} --product desktop")
      == CommandResult { stdout: "desktop: credited 1 component in NOTICES-desktop.txt\n" }
  })
}

test "a named product that's blocked has its usual line, ahead of the others'" with scenarios {
  with_tool(() => {
    write_inventory(five_products)
    write_file("out/NOTICES-sdk.txt", "Signed off by hand.\n")
    write_file("out/NOTICES-cli.txt", old_notices("cli"))
    expect run_command("{strict} --product cli") == CommandResult {
      exit_code: 1,
      stdout: """
        cli: BLOCKED by 2 components, see UNRESOLVED.txt
        sdk: BLOCKED by 1 component, removed NOTICES-sdk.txt

        """,
    }

    expect io.list_names("out") == ["UNRESOLVED.txt"]
  })
}

test "a release says that it removed just what has gone, whatever was in the folder" (
  occupants: [Occupant; 5],
  ignores_case: Bool,
) with scenarios {
  with_tool(() => {
    scenarios.main_host().edit_disk(disk => { disk.ignores_case = ignores_case })
    write_inventory(five_products)
    io.make_folders("out")
    for at, product in ["sdk", "web", "cli", "agent", "old"] {
      occupants[at].put_in_place_of(product)
    }

    // On a disk that ignores case, this leftover is in sdk's place too.
    if occupants[0] == :nothing { Occupant.notices.put_in_place_of("SDK") }

    before = io.list_names("out")
    result = run_command("{strict} --product desktop")
    expect result.exit_code == 0 and said_removed(result.stdout) == gone_of(before)
  })
}

test "whichever call fails, a release that ends says that it removed just what has gone"
    with scenarios {
  with_tool(() => {
    write_inventory(five_products)
    var call = 0
    loop {
      for name in ["sdk", "cli", "old"] { write_file("out/NOTICES-{name}.txt", old_notices(name)) }
      before = io.list_names("out")
      result = run_failing("{strict} --product desktop", call) else break
      if result.exit_code <= 1 { expect said_removed(result.stdout) == gone_of(before) }
      call += 1
    }

    expect call > 0
  })
}
