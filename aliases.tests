fn aliases_of(pairs: [(Str, Str)]) -> Aliases {
  Aliases.of(pairs.map(((name, counts_as)) => Alias { name, counts_as }))
}

test "several names may count as one, and any other counts as itself" {
  aliases = aliases_of([("stoat", "mustelid"), ("weasel", "mustelid")])
  expect aliases.counted(each("stoat", "weasel", "mustelid")) == "mustelid"
  expect aliases.counted("Stoat") == "Stoat"
}

expect aliases_of([]).counted("roe") == "roe"
expect aliases_of([("roe", "deer"), ("roe", "deer"), ("deer", "deer")]).counted("roe") == "deer"

test "a bad list is refused, and says which name is at fault" {
  expect aliases_of([each(("roe", ""), ("", "deer"), ("", ""))]) fails :empty_name
  expect aliases_of([("roe", "fox"), ("roe", "deer")]) fails :alias_conflict("roe")
  expect aliases_of([("roe", "roe"), ("roe", "deer")]) fails :alias_conflict("roe")
  expect aliases_of([("roe", "deer"), ("roe", "roe")]) fails :alias_conflict("roe")
  expect aliases_of([("Roe", "roe"), ("roe", "deer")]) fails :alias_chain("roe")
  expect aliases_of([("roe", "deer"), ("Roe", "roe")]) fails :alias_chain("roe")
  expect aliases_of([("roe", "deer"), ("deer", "roe")]) fails :alias_chain("deer")
}
