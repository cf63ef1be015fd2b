const crm = Source { name: "crm", rank: 1 }
const shop = Source { name: "shop", rank: 2 }
const two = [Record { id: "a", source: "shop" }, Record { id: "b", source: "crm" }]

test "each record needs a source that's ranked once" {
  expect locate_sources(two, [crm, shop]).map(source => source.rank) == [2, 1]
  expect locate_sources(two, [crm]) fails :unknown_source("shop")
  expect locate_sources(two, [crm, shop, crm]) fails :duplicate_source("crm")
}

test "a pair has to name two records" {
  expect locate_pairs(two, [Pair { left: "b", right: "a" }]) == [(1, 0)]
  expect locate_pairs(two, [Pair { left: "a", right: "z" }]) fails :unknown_id("z")
  expect locate_pairs(two, [Pair { left: "z", right: "a" }]) fails :unknown_id("z")
  expect locate_pairs(two, [Pair { left: "a", right: "a" }]) fails :different_from_itself("a")
}

test "an id is used once, even across sources" {
  records = [Record { id: "a", source: "shop" }, Record { id: "a", source: "crm" }]
  expect locate_pairs(records, []) fails :duplicate_id("a")
}

test "a field's own rank replaces the source's" {
  source = Source { ..shop, field_ranks: Map.of_pairs([(Field.email, 0)]) }
  expect source.rank_for(:email) == 0 and source.rank_for(:name) == 2
}
