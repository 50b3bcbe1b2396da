// Compares whole notices files with a slow model, which shares no code with the program.
import json
import random
import ./documents
import ./inventory as inventories
import ./notices
import ./policy as policies

const part_count = 6
const licenses: List<Text> = ["A", "B", "C", "D", "E"]

// Each text comes with a number that it shares with those that differ only in spacing.
const texts: List<(Text, Int)> = [("x y", 0), (" x\n\ty ", 0), ("xy", 1), ("x Y", 2), ("x  Y", 2)]

type Choice = one(Size) | both(Choice, Choice) | either(Choice, Choice)

// Licenses, texts and parts go by their positions. `own_text` is for the first license that's
// named.
data Part {
  choice: Choice,
  copyright_count: Int,
  own_text: Size?,
  ships: List<Int>,
  tools: List<Int>,
}

data World { product_ships: List<Int>, parts: List<Part>, prefer: List<Int>, forbid: List<Int> }

fn Choice.written(self) -> Text {
  match self {
    :one(license) => licenses[license]
    :both(left, right) => "({left.written()} AND {right.written()})"
    :either(left, right) => "({left.written()} OR {right.written()})"
  }
}

fn Choice.named(self) -> List<Int> {
  match self {
    :one(license) => [license]
    :both(left, right) | :either(left, right) => left.named() + right.named()
  }
}

// Every way to satisfy the choice.
fn Choice.ways(self) -> List<List<Int>> {
  match self {
    :one(license) => [[license]]
    :both(left, right) => left.ways().flat_map(a => right.ways().map(b => a + b))
    :either(left, right) => left.ways() + right.ways()
  }
}

// Each license costs more than all the better ones together.
fn World.best_way(self, choice: Choice) -> List<Int>? {
  acceptable = choice.ways().filter(way => way.all(license => @prefer.has(license)))
  best = try acceptable.min_by(
    way => Set.of(way)
      .keys()
      .sum(license => 1 << (@prefer.find(license) else panic("it's acceptable")))
  )
  Set.of(choice.named()).keys().filter(license => best.has(license))
}

fn World.shipped(self) -> List<Int> {
  var found = copy @product_ships
  for _ in 0..part_count {
    found = Set.of(found + found.flat_map(at => copy @parts[at].ships)).keys()
  }

  found.sorted()
}

// Only for a world whose product isn't blocked.
fn World.expected_file(self) -> Text {
  var file = "Third-party notices for app\n\nIt includes the components below. "
  file += "The texts of their licenses follow the list.\n"
  var printed = List<(Size, List<Text>)>()
  for at in @shipped() {
    part = @parts[at]
    file += "\npart{at}\n"
    for line in 0..part.copyright_count { file += "  (c) {at}.{line}\n" }
    for license in @best_way(part.choice) else panic("the product isn't blocked") {
      text = if part.own_text is some(own) and license == part.choice.named()[0] {
        own
      } else {
        license
      }

      number = printed.find_where(each => texts[each.0].1 == texts[text].1) else printed.size
      if number == printed.size { printed.push((text, [])) }
      printed[number].1.push_unique(licenses[license])
      file += "  License: {licenses[license]} (text {number + 1})\n"
    }
  }

  rule = "=".repeat(78)
  for number, (text, names) in printed {
    file += "\n{rule}\nText {number + 1}: {names.join(", ")}\n{rule}\n\n{texts[text].0}\n"
  }

  file
}

fn part_names(parts: [Int]) -> Text { json.encode(parts.map(at => "part{at}")) }

fn Part.to_json(self, at: Int) -> Text {
  var own = Map<Text, Text>()
  if @own_text is some(text) { own[licenses[@choice.named()[0]]] = texts[text].0 }
  copyrights = json.encode(List.filled_by(@copyright_count, line => "(c) {at}.{line}"))
  """
    "part{at}": \{"license": "{@choice.written()}", "copyrights": {copyrights},
    "texts": {json.encode(own)}, "ships": {part_names(@ships)}, "builds_with": {part_names(@tools)}}
    """
}

fn World.inventory_json(self) -> Text {
  parts = List.filled_by(part_count, at => @parts[at].to_json(at)).join(",")
  standard = Map.of_pairs(List.filled_by(licenses.size, at => (licenses[at], texts[at].0)))
  """
    \{"products": \{"app": \{"ships": {part_names(@product_ships)}}},
    "components": \{{parts}}, "texts": {json.encode(standard)}}
    """
}

fn World.policy_json(self) -> Text {
  prefer = json.encode(@prefer.map(at => licenses[at].lower_ascii()))
  "\{\"prefer\": {prefer}, \"forbid\": {json.encode(@forbid.map(at => copy licenses[at]))}}"
}

fn random_choice(edit rng: random.Rng, depth: Int) -> Choice {
  if depth == 0 or rng.below(4) == 0 { return :one(rng.below(licenses.size)) }
  left = random_choice(edit rng, depth - 1)
  right = random_choice(edit rng, depth - 1)
  if rng.below(3) == 0 { :both(left, right) } else { :either(left, right) }
}

fn random_parts(edit rng: random.Rng) -> List<Int> {
  count = rng.below(3)
  List.filled_by(count, _ => rng.below(part_count))
}

fn random_world(edit rng: random.Rng) -> World {
  var order = List.filled_by(licenses.size, at => at)
  rng.shuffle(edit order)
  preferred = 3 + rng.below(3)
  World {
    product_ships: random_parts(edit rng) + [0],
    parts: List.filled_by(part_count, _ => Part {
      choice: random_choice(edit rng, 3),
      copyright_count: rng.below(3),
      own_text: if rng.below(2) == 0 { rng.below(texts.size) } else { none },
      ships: random_parts(edit rng),
      tools: random_parts(edit rng),
    }),
    prefer: order[..preferred],
    forbid: order[preferred..].first_items(1),
  }
}

test "a product's file, or what blocks it, matches the model" {
  var rng = random.new(1), ready_count = 0
  for _ in 0..1000 {
    world = random_world(edit rng)
    inventory = inventories.parse(world.inventory_json())
    blockers = world.shipped().filter(at => world.best_way(world.parts[at].choice) is none)
    match notices.decide(
      inventory,
      policies.parse(world.policy_json()),
      inventory.products["app"],
    ) {
      :ready(ready) => {
        expect blockers.is_empty()
        expect documents.notices_text("app", ready) == world.expected_file()
        ready_count += 1
      }
      :blocked(cases) => expect cases.map(case => case.name) == blockers.map(at => "part{at}")
    }
  }

  expect 200 <= ready_count <= 800  // Both outcomes have to be well tried.
}
