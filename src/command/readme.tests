// Follows README.md's example, and checks that the page shows what really happens.
import server/scenarios { read_file, run_command, write_file }
import ../main { with_tool }

const readme: [u8] = embed "../../README.md"
const example = embed "../../example/"

// Whether the page has this text as a whole indented block.
fn is_shown(text: Str) -> Bool {
  block = text.trim_end().lines().map(line => if line.is_empty() { "" } else { "    {line}" })
  readme.contains("\n\n{block.join("\n")}\n\n")
}

test "the README's example runs as it's shown" with scenarios {
  with_tool(() => {
    for (name, contents) in example {
      write_file("example/{name}", contents)
      expect is_shown(contents.utf8_lossy())
    }

    first = "example/inventory.json --policy example/policy.json --out tmp/notices"
    result = run_command(first)
    expect is_shown("stet build\ntmp/main {first}")
    expect result.exit_code == 1 and is_shown(result.stdout)
    for name in ["NOTICES-desktop.txt", "UNRESOLVED.txt"] {
      expect read_file("tmp/notices/{name}") is some(file) and is_shown(file)
    }

    for option in ["--rulings example/rulings.json", "--product desktop"] {
      later = run_command("{first} {option}")
      expect is_shown("tmp/main {first} {option}")
      expect later.exit_code == 0 and is_shown(later.stdout)
    }
  })
}
