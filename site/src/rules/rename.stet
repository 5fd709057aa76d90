// A person's own names for shops. Two shops that come to have one name are one shop.
import json { Json }
import unicode
import ../reading/spaces { with_plain_spaces }
import ./purchase { Purchase, are_on_separate_lines }
import ./shop { Shop }

const longest_name = 40

// `shop` is as the earlier renames had left it.
pub type Rename { pub readonly shop: Shop, pub readonly name: Text }
pub Rename is Json

pub table BadName | reason: Str {
  empty           | "That name is empty. A name needs 1 to 40 characters."
  too_long        | "That name is too long. A name needs 1 to 40 characters."
}

pub fn Rename.new(shop: Shop, typed: Str) -> Rename fails BadName {
  name = unicode.trim(typed)
  if is_invisible(name) { fail BadName.empty }
  if unicode.grapheme_count(name) > longest_name { fail BadName.too_long }
  Rename { shop, name }
}

fn is_invisible(name: Str) -> Bool {
  name.chars.all(it => it.is_space() or unicode.is_default_ignorable(it))
}

// It's the shop that the name would be in a pasted line, but the name isn't tidied.
fn Rename.new_shop(self) -> Shop {
  Shop { key: Shop(with_plain_spaces(@name)).key, name: @name }
}

// `idle` has the positions of the renames that found no such shop. `names` has each new name, by
// the key of the shop that was pasted.
pub type Renamed {
  pub readonly purchases: List<Purchase>,
  pub readonly idle: Set<Int>,
  names: Map<Text, Text>,
}
  claim are_on_separate_lines(@purchases)

// What a shop that was pasted is now called.
pub fn Renamed.name_of(self, pasted: Shop) -> Text { @names.get(pasted.key) else pasted.name }

// The renames have the oldest first.
pub fn rename_shops(pasted: [Purchase], renames: [Rename]) -> Renamed {
  proved require are_on_separate_lines(pasted)

  var purchases = pasted.list(), idle = Set<Int>()
  for at, rename in renames {
    if purchases.any(it => it.shop.key == rename.shop.key) {
      new_shop = rename.new_shop()
      purchases = purchases.map(it => moved(it, rename.shop, new_shop))
    } else {
      idle.add(at)
    }
  }

  changed = purchases.filter(it => it.renamed_from is not none)
  names = Map.of(changed, it => (copy it.pasted_shop().key, copy it.shop.name))
  Renamed { purchases, idle, names }
}

// A purchase that's at the new shop already takes its name too. This makes a new purchase, since
// editing one in place, even just here, made melting a column of a long statement twice as slow.
fn moved(purchase: Purchase, from: Shop, to: Shop) -> Purchase {
  if purchase.shop.key != from.key and purchase.shop.key != to.key { return purchase }
  Purchase { ..purchase, shop: to, renamed_from: purchase.pasted_shop() }
}
