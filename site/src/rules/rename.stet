// A person's own names for shops. Two shops that come to have one name are one shop.
import json { Json }
import unicode
import ../reading/spaces { with_plain_spaces }
import ./purchase { Purchase, are_on_separate_lines }
import ./shop { Shop }

const longest_name = 40

// `shop` is as the earlier renames had left it.
pub type Rename { pub readonly shop: Shop, pub readonly name: Text }
pub Rename is Json

pub table BadName | reason: Str {
  empty           | "That name is empty. A name needs 1 to 40 characters."
  too_long        | "That name is too long. A name needs 1 to 40 characters."
}

pub fn Rename.new(shop: Shop, typed: Str) -> Rename fails BadName {
  spec trimmed = unicode.trim(typed)
  claim succeeds == (not is_invisible(trimmed) and unicode.grapheme_count(trimmed) <= 40)
  claim if succeeds {
    result.shop == shop and result.name == trimmed and not result.name.is_empty()
  }

  name = unicode.trim(typed)
  if is_invisible(name) { fail BadName.empty }
  if unicode.grapheme_count(name) > longest_name { fail BadName.too_long }
  Rename { shop, name }
}

fn is_invisible(name: Str) -> Bool {
  name.chars.all(it => it.is_space() or unicode.is_default_ignorable(it))
}

// It's the shop that the name would be in a pasted line, but the name isn't tidied.
fn Rename.new_shop(self) -> Shop {
  Shop { key: Shop(with_plain_spaces(@name)).key, name: @name }
}

// `idle` has the positions of the renames that found no such shop. `names` has each new name, by
// the key of the shop that was pasted.
pub type Renamed {
  pub readonly purchases: List<Purchase>,
  pub readonly idle: Set<Int>,
  names: Map<Text, Text>,
}
  claim are_on_separate_lines(@purchases)

// What a shop that was pasted is now called.
pub fn Renamed.name_of(self, pasted: Shop) -> Text { @names.get(pasted.key) else pasted.name }

// The renames have the oldest first.
pub fn rename_shops(pasted: [Purchase], renames: [Rename]) -> Renamed {
  proved require are_on_separate_lines(pasted)
  claim if renames.is_empty() { identical(result.purchases, pasted) }

  // A rename changes nothing but a purchase's shop, and so it never changes the total.
  claim differ_only_in_shop(result.purchases, pasted)
  claim result.purchases.sum(it => it.cents) == pasted.sum(it => it.cents)

  // No shop is split, and one that no rename mentions is left as it was.
  claim keep_shops_whole(result.purchases, pasted)
  claim every i in 0..pasted.size {
    is_mentioned(pasted[i].shop, renames) or result.purchases[i] == pasted[i]
  }

  var purchases = pasted.list(), idle = Set<Int>()
  for at, rename in renames {
    if purchases.any(it => it.shop.key == rename.shop.key) {
      new_shop = rename.new_shop()
      purchases = purchases.map(it => moved(it, rename.shop, new_shop))
    } else {
      idle.add(at)
    }
  }

  changed = purchases.filter(it => it.renamed_from is not none)
  names = Map.of(changed, it => (copy it.pasted_shop().key, copy it.shop.name))
  Renamed { purchases, idle, names }
}

// A purchase that's at the new shop already takes its name too. This makes a new purchase, since
// editing one in place, even just here, made melting a column of a long statement twice as slow.
fn moved(purchase: Purchase, from: Shop, to: Shop) -> Purchase {
  if purchase.shop.key != from.key and purchase.shop.key != to.key { return purchase }
  Purchase { ..purchase, shop: to, renamed_from: purchase.pasted_shop() }
}

spec fn differ_only_in_shop(now: [Purchase], pasted: [Purchase]) -> Bool {
  now.size == pasted.size and every i in 0..now.size {
    now[i].line == pasted[i].line
      and now[i].export == pasted[i].export
      and now[i].date == pasted[i].date
      and now[i].cents == pasted[i].cents
      and now[i].pasted_shop() == pasted[i].pasted_shop()
  }
}

spec fn keep_shops_whole(now: [Purchase], pasted: [Purchase]) -> Bool {
  now.size == pasted.size and every i in 0..now.size {
    every j in 0..now.size {
      if pasted[i].shop.key == pasted[j].shop.key { now[i].shop.key == now[j].shop.key }
    }
  }
}

spec fn is_mentioned(shop: Shop, renames: [Rename]) -> Bool {
  any rename in renames {
    rename.shop.key == shop.key or rename.new_shop().key == shop.key
  }
}
