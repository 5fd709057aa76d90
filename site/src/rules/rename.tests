import random
import ../reading/statement { read_statement }
import ./freeze { freeze }
import ./grow_model { drawn_shop }
import ./helpers { numbered, priced }

fn at_shops(shops: [Str]) -> List<Purchase> {
  numbered(shops.flat_map(shop => priced(shop, "01-05 1000")))
}

// Each step is an old name and a new one.
fn after(purchases: [Purchase], steps: [(Str, Str)]) -> Renamed {
  rename_shops(purchases, steps.map(((from, to)) => Rename { shop: Shop(from), name: to }))
}

fn names(renamed: Renamed) -> Text { renamed.purchases.map(it => it.shop.name).join(", ") }

test "a name is trimmed, and has 1 to 40 characters" {
  gym = Shop("Gym")
  expect Rename(gym, " \t\u{a0}My  GYM\u{3000}").name == "My  GYM"
  expect Rename(gym, each("", "   ", "\u{a0}", "\u{200b} \u{200b}")) fails BadName.empty
  character = each("x", "é", "e\u{301}", "松", "🇫🇷", "❤️")
  expect Rename(gym, character).name == character
  expect Rename(gym, " {character.repeat(40)} ").name == character.repeat(40)
  expect Rename(gym, character.repeat(41)) fails BadName.too_long
}

test "a name joins the shop that it would be in a pasted line, and names the whole of it" {
  name = each("hbo max", "HBOMAX.COM", "PayPal *HBO Max 2", "Hbo\u{a0}Max", "Hbo Max - March")
  renamed = after(read_statement("2026-01-05 {name} $10.00").purchases, [("Hbo Max", "Tv")])
  expect names(renamed) == "Tv"

  joined = after(at_shops(["Films", "HBO MAX", "Max", "FILMS 0231"]), [("Films", name)])
  expect names(joined) == "{name}, {name}, Max, {name}"
  expect joined.purchases.map(it => it.shop.key) == ["hbomax", "hbomax", "max", "hbomax"]
}

test "renames apply oldest first, each to the shops as the earlier ones left them" {
  trees = at_shops(["Alder", "Birch", "Cedar"])
  expect names(after(trees, [("Alder", "Birch"), ("Birch", "Cedar")])) == "Cedar, Cedar, Cedar"
  expect names(after(trees, [("Birch", "Cedar"), ("Alder", "Birch")])) == "Birch, Cedar, Cedar"
  expect names(after(trees, [("Alder", "Elm"), ("Birch", "Alder"), ("Elm", "Birch")]))
    == "Birch, Alder, Cedar"
  expect names(after(trees, [("Alder", "Elm"), ("Birch", "ELM")])) == "ELM, ELM, Cedar"
}

test "a rename that finds no such shop is idle, and leaves even its new name's shop alone" {
  renamed = after(at_shops(["Alder", "Birch"]), [("Alder", "Elm"), ("Alder", "BIRCH")])
  expect names(renamed) == "Elm, Birch" and renamed.idle == Set.of([1])
  expect after([], [("Alder", "Elm")]).idle == Set.of([0])
}

test "a column shows the name as it was typed, with any months and noise" {
  rent = numbered(
    priced("Rent January", "01-01 900")
      + priced("Rent Feb", "02-01 900")
      + priced("Home", "03-01 900")
  )
  name = each("HOME", "home  (May)", "15JAN POS Home, Inc.")
  expect freeze(after(rent, [("Rent", name)]).purchases).stacks.map(it => it.name()) == [name]
}

test "any name that's taken is saved and shown as it was typed" (typed: Text) {
  gym = priced("Gym", "01-05 100, 02-05 100, 03-05 100")
  for name in [typed, "***", "/", "#1", "www.com", "May"] {
    rename = Rename(Shop("Gym"), name) catch _ { continue }
    expect json.try_decode<Rename>(json.encode(rename)) == rename
    expect freeze(rename_shops(gym, [rename]).purchases).stacks.map(it => it.name())
      == [rename.name]
  }
}

// Those in one row are one shop in a pasted line.
const spellings: List<List<Text>> = [
  ["Alder", "ALDER.COM", "alder 12"],
  ["Birch", "SQ *BIRCH"],
  ["Cedar", "Cédar Inc"],
  ["Elm"],
  ["76"],
]

// A slow model of README.md's rules, in which a shop is a row of `spellings` and has lines.
test "through any run of renames, the shops are the slow model's" (seed: u32) {
  var rng = random.new(seed)
  rows = List.filled_by(rng.below(7), _ => rng.below(spellings.size))
  pasted = at_shops(rows.map(row => spellings[row][rng.below(spellings[row].size)][..]))
  var shops = List.filled_by(spellings.size, row => pasted.filter(it => rows[it.line - 1] == row))
  var renames = List<Rename>(), idle = Set<Int>()
  for at in 0..8 {
    (from, to) = (rng.below(spellings.size), rng.below(spellings.size))
    name = spellings[to][rng.below(spellings[to].size)]
    renames.push(Rename(Shop(spellings[from][0]), name))
    moved = replace(edit shops[from], [])
    if moved.is_empty() {
      idle.add(at)
    } else {
      shops[to].append(moved)
      for edit purchase in shops[to] { purchase.shop.name = name }
    }

    renamed = rename_shops(pasted, renames)
    expect renamed.idle == idle
    expect renamed.purchases.map(it => Purchase {
      ..it,
      shop: it.pasted_shop(),
      renamed_from: none,
    }) == pasted

    for row, shop in shops {
      found = renamed.purchases.filter(it => it.shop.key == Shop(spellings[row][0]).key)
      expect found.map(it => (it.line, it.shop.name))
        == shop.map(it => (it.line, it.shop.name)).sorted()
    }
  }
}

fn columns_of(purchases: [Purchase]) -> List<(Text, List<Int>)> {
  freeze(purchases).stacks
    .map(it => ("{it.cadence.name}", it.charges.map(charge => charge.line)))
    .sorted()
}

test "a new name changes no column, and joined shops have the columns of one" (seed: u32) {
  var rng = random.new(seed)
  pasted = numbered(drawn_shop("Club", :monthly, edit rng) + drawn_shop("Gym", :monthly, edit rng))
  expect columns_of(after(pasted, [("Club", "Pool")]).purchases) == columns_of(pasted)
  expect columns_of(after(pasted, [("Club", "gym")]).purchases)
    == columns_of(pasted.map(it => Purchase { ..it, shop: Shop("Gym") }))
}
