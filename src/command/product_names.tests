// Which products' names can be part of their files' names.
import io
import json
import random
import system
import server/scenarios { CommandResult, read_file, run_command, write_file }
import ../main { files_in_folder, old_notices, strict, with_tool, write_inventory }

// An error message shows this character as the byte that it stands for in a path.
fn as_shown(name: Str) -> Text { name.replace("\u{10fe80}", `\x{80}`) }

// Returns a name of about the greatest size that a disk allows, with characters of every width.
fn random_long_name(edit rng: random.Rng) -> Text {
  chars = "x.é\u{301}\u{fffd}\u{f8ff}😀\u{10fe7f}\u{10ff00}".char_list()
  size = 238 + rng.below(8)
  var name = if rng.below(4) == 0 { "\u{10fe80}" } else { "" }
  while name.size < size { name.push_char(chars[rng.below(chars.size)]) }
  name
}

test "a product's name may have 243 bytes" with scenarios {
  name = "é".repeat(121) + "x"
  with_tool(() => {
    write_inventory("\"{name}\": \{}")
    expect run_command(strict)
      == CommandResult { stdout: "{name}: credited 0 components in NOTICES-{name}.txt\n" }
    expect read_file("out/NOTICES-{name}.txt") == old_notices(name)
  })
}

test "a product whose name can't be in its file's is refused, and no file changes" with scenarios {
  command = each(strict, "{strict} --product sdk")
  (name, reason) = each(
    ("é".repeat(118) + "-desktop", "has more than 243 bytes"),
    ("kiosk\u{10fe80}", "has a character from U+10FE80 to U+10FEFF"),
  )
  with_tool(() => {
    write_inventory("\"sdk\": \{\"ships\": [\"zip\"]}, \"{name}\": \{}")
    for product in ["old", "sdk"] {
      write_file("out/NOTICES-{product}.txt", old_notices(product))
    }

    write_file("out/UNRESOLVED.txt", "")
    before = files_in_folder()
    expect run_command(command) == CommandResult {
      exit_code: 2,
      stderr: "notices: in.json: the product \"{as_shown(name)}\" can't name a file, since it {reason}\n",
    }

    expect files_in_folder() == before
  })
}

test "a product gets a file of exactly its name, or is refused since the disk can't have one" (
  seed: u32,
) with scenarios {
  var rng = random.new(seed)
  name = random_long_name(edit rng)
  file = "NOTICES-{name}.txt"
  with_tool(() => {
    write_inventory("{json.quote(name)}: \{}")
    write_file("out/UNRESOLVED.txt", "old")
    result = run_command(strict)
    if file.size > 255 or system.raw_name_bytes(file) != file.bytes {
      expect result.exit_code == 2 and result.stderr.contains(as_shown(name))
      expect files_in_folder() == Map.of_pairs([("UNRESOLVED.txt", "old")])
    } else {
      expect result == CommandResult { stdout: "{name}: credited 0 components in {file}\n" }
      expect io.list_names("out").map(each => system.raw_name_bytes(each))
        == [copy file.bytes, copy "UNRESOLVED.txt".bytes]
    }
  })
}
