import ./credit { Credit, Terms }
import ./notices { Case }

test "a notices file lists the components, and then each text once" {
  texts: List<Text> = ["  Use it.\n", "Keep\nthis."]
  credits = [
    Credit {
      name: "net",
      copyrights: ["(c) Ann", "(c) Bo"],
      terms: [
        Terms { key: "mit", name: "MIT", text_at: 0 },
        Terms { key: "zlib", name: "Zlib", text_at: 1 },
      ],
    },
    Credit {
      name: "ui",
      copyrights: [],
      terms: [Terms { key: "expat", name: "Expat", text_at: 0 }],
    },
    Credit {
      name: "zip",
      copyrights: ["(c) Cy"],
      terms: [Terms { key: "mit", name: "mit", text_at: 0 }],
    },
  ]
  expect notices_text("app", Notices { credits, texts }) == """
    Third-party notices for app

    It includes the components below. The texts of their licenses follow the list.

    net
      (c) Ann
      (c) Bo
      License: MIT (text 1)
      License: Zlib (text 2)

    ui
      License: Expat (text 1)

    zip
      (c) Cy
      License: mit (text 1)

    {rule}
    Text 1: MIT, Expat
    {rule}

      Use it.

    {rule}
    Text 2: Zlib
    {rule}

    Keep
    this.

    """
}

test "a product with nothing borrowed says so" {
  expect notices_text("app", Notices { credits: [], texts: [] })
    == "Third-party notices for app\n\nIt includes no third-party components.\n"
}

test "the list of unresolved cases goes product by product" {
  var outcomes = Map<ProductName, Outcome>()
  expect unresolved_text(outcomes) == ""

  outcomes["app"] = :blocked([
    Case { name: "cc", problem: :no_license, is_direct: true, used_by: ["a", "b"] },
    Case { name: "ghost", problem: :not_in_inventory, is_direct: false, used_by: ["a"] },
  ])
  outcomes["cli"] = :ready(Notices { credits: [], texts: [] })
  outcomes["sdk"] =
    :blocked([Case { name: "zip", problem: :no_text("ISC"), is_direct: true, used_by: [] }])
  expect unresolved_text(outcomes) == """
    app is blocked by 2 components
      cc
        It has no license.
        Shipped by: the product itself, a, b
      ghost
        It isn't in the inventory.
        Shipped by: a

    sdk is blocked by 1 component
      zip
        There's no text for ISC, which the policy chose.
        Shipped by: the product itself

    """
}

test "a problem with a license is explained on one line" {
  expect explain(:no_acceptable_choice("X OR\nY OR Z", ["X"], ["Y", "Z"]))
    == `No acceptable choice in "X OR\nY OR Z". Forbidden: X. Not in the policy: Y, Z.`
  expect explain(:unreadable_license("A/B", "expected AND or OR at character 2"))
    == `Can't read the license "A/B": expected AND or OR at character 2.`
  expect explain(:stale_finding("L-7", "", "MIT OR\nZlib"))
    == `Ruling L-7 is stale: it was made for "", not "MIT OR\nZlib".`
  expect explain(:text_not_on_offer("mti"))
    == "It has a text for mti, which isn't one of its licenses."
}
