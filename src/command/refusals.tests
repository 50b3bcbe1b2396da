// Input that's refused, with exit code 2 and no change to any file.
import server/scenarios { CommandResult, read_file, run_command, write_file }
import ../fixtures { exception, spelling }
import ../main {
  files_in_folder, first_inventory, lenient, old_notices, outputs, ruled, strict, with_tool,
  write_inventory, write_rulings,
}

test "bad input changes nothing" with scenarios {
  with_tool(() => {
    expect run_command(lenient).exit_code == 0
    before = outputs()
    expect run_command("gone.json --policy strict.json --out out")
      == CommandResult { exit_code: 2, stderr: "notices: gone.json: no such file or folder\n" }
    write_file("bad.json", `{"prefer": ["MIT"], "forbid": ["MIT"]}`)
    expect run_command("in.json --policy bad.json --out out") == CommandResult {
      exit_code: 2,
      stderr: "notices: bad.json: MIT is both preferred and forbidden\n",
    }

    expect run_command("in.json --out out").exit_code == 2
    expect outputs() == before
  })
}

test "a second policy or folder doesn't replace the first in silence" with scenarios {
  with_tool(() => {
    (option, value) = each(("--policy", "lenient.json"), ("--out", "other"))
    expect run_command("{strict} {option} {value}")
      == CommandResult { exit_code: 2, stderr: "notices: {option} was given twice (see --help)\n" }
    expect outputs() == [none, none, none]
  })
}

test "an input is never overwritten" with scenarios {
  with_tool(() => {
    name = each("NOTICES-sdk.txt", "UNRESOLVED.txt")
    write_file(name, first_inventory)
    expect run_command("{name} --policy strict.json --out .")
      == CommandResult { exit_code: 2, stderr: "notices: {name}: the output would overwrite it\n" }
    expect read_file(name) == first_inventory
  })
}

test "the policy is never overwritten either, whatever fails" with scenarios {
  with_tool(() => {
    policy = `{"prefer": ["MIT"]}`
    path = "out/" + each("NOTICES-app.txt", "NOTICES-sdk.txt", "UNRESOLVED.txt")
    write_file(path, policy)
    command = "in.json --policy {path} --out out"
    expect run_command(command)
      == CommandResult { exit_code: 2, stderr: "notices: {path}: the output would overwrite it\n" }
    simulate(() => { _ = run_command(command) })
    expect read_file(path) == policy
  })
}

test "rulings that can't be read, or would be overwritten, change nothing" with scenarios {
  with_tool(() => {
    _ = run_command(lenient)
    path = "out/" + each("NOTICES-app.txt", "NOTICES-sdk.txt", "UNRESOLVED.txt")
    write_file(path, "\{}")
    before = outputs()
    expect run_command(ruled)
      == CommandResult { exit_code: 2, stderr: "notices: rulings.json: no such file or folder\n" }
    expect run_command("{strict} --rulings {path}")
      == CommandResult { exit_code: 2, stderr: "notices: {path}: the output would overwrite it\n" }
    expect outputs() == before
  })
}

test "a ruling that's refused is named, and no file changes" with scenarios {
  (ruling, message) = each(
    (
      exception("L-41", "packer", "GPL-3.0-only", allow: "gpl-3.0-only", products: ["desktop"]),
      "L-41: gpl-3.0-only is forbidden, so it can't be allowed",
    ),
    (
      spelling("L-42", "(gpl-3.0-only)", means: "MIT"),
      "L-42: gpl-3.0-only is forbidden, so it needs a finding, which names its component",
    ),
    (
      spelling("comma", "GPL-3.0-only, MIT", means: "MIT"),
      "comma: GPL-3.0-only is forbidden, so it needs a finding, which names its component",
    ),
    (
      spelling("comma", "MIT, gpl-3.0-only.", means: "MIT"),
      "comma: gpl-3.0-only is forbidden, so it needs a finding, which names its component",
    ),
    (
      `"L-43": {"component": "packer", "written": "GPL-3.0-only", "means": "MIT"}`,
      "L-43.reason: line 1: is needed",
    ),
  )
  with_tool(() => {
    write_inventory(`"desktop": {"ships": ["packer"]}`)
    write_rulings([ruling])
    write_file("out/NOTICES-old.txt", old_notices("old"))
    expect run_command(ruled)
      == CommandResult { exit_code: 2, stderr: "notices: rulings.json: {message}\n" }
    expect files_in_folder() == Map.of_pairs([("NOTICES-old.txt", old_notices("old"))])
  })
}

test "what a full run refuses is refused, even if it only concerns another product" with scenarios {
  (path, contents) = each(
    ("in.json", first_inventory.replace(`"(c) Bo"`, `" "`)),
    ("in.json", first_inventory.replace(`"sdk"`, `"a/b"`)),
    ("in.json", first_inventory.replace(`"sdk"`, `"APP"`)),
    ("in.json", first_inventory.replace(`"GPL-3.0-only": "Share`, `"Apache 2.0": "Share`)),
    ("out/NOTICES-sdk.txt", first_inventory),
  )
  with_tool(() => {
    write_rulings([spelling("L-1", "Apache 2.0", means: "MIT")])
    write_file("out/UNRESOLVED.txt", "old")
    write_file(path, contents)
    before = files_in_folder()
    command = "{path} --policy lenient.json --rulings rulings.json --out out"
    refusal = run_command(command)
    expect refusal.exit_code == 2 and run_command("{command} --product app") == refusal
    expect files_in_folder() == before
  })
}
