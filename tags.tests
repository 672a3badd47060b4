// Commas part the species, and "-" is a blank frame.
fn species_set(word: Str) -> SpeciesSet {
  SpeciesSet.of(if word == "-" { :blank } else { :species(word.split(',').map(name => copy name)) })
}

expect species_set("fox,deer,fox").names == ["deer", "fox"]

// Each word is one volunteer's vote.
fn verdict(words: Str, min_votes: Int = 2, min_percent: Int = 66) -> Verdict {
  var ballot = Ballot {}
  for index, word in words.words().list() { ballot.cast("volunteer {index}", species_set(word)) }

  judge(ballot.votes, Agreement { min_votes, min_percent })
}

fn outcome(words: Str, min_votes: Int = 2, min_percent: Int = 66) -> Text {
  found = verdict(words, min_votes, min_percent)
  if not found.is_settled { return "unsettled" }
  if found.present.is_empty() { "blank" } else { found.present.join(",") }
}

expect outcome("") == "unsettled"
expect outcome("fox") == "unsettled"
expect outcome("fox", min_votes: 1) == "fox"
expect outcome("fox fox") == "fox"
expect outcome("dog fox fox") == "fox"
expect outcome("dog fox fox", min_percent: 67) == "unsettled"
expect outcome("dog fox fox fox", min_percent: 75) == "fox"
expect outcome("dog dog fox fox", min_percent: 51) == "unsettled"
expect outcome("- fox -") == "blank"
expect outcome("fox,deer fox,badger badger,deer") == "badger,deer,fox"
expect outcome("deer,fox fox fox") == "fox"
expect outcome("- - deer,fox") == "blank"

// A blank vote helps to make a species absent, and naming one twice is still one vote for it.
expect outcome("deer,fox deer -") == "deer"
expect outcome("fox,fox") == "unsettled"

// It takes both the share and the votes to make a species absent.
expect verdict("deer,fox fox", min_votes: 1)
  == Verdict { present: ["fox"], open: ["deer"], is_settled: false }

expect verdict("deer fox badger") == Verdict { present: [], open: [], is_settled: false }
expect verdict("deer fox badger", min_votes: 3).open == ["badger", "deer", "fox"]

test "a volunteer who votes again changes their vote, and doesn't add one" {
  var ballot = Ballot {}
  ballot.cast("ann", species_set("deer,fox"))
  ballot.cast("ann", species_set("dog"))
  expect ballot.votes == [Vote { volunteer: "ann", species: species_set("dog") }]

  ballot.withdraw("bob")
  expect ballot.votes.size == 1
  ballot.withdraw("ann")
  expect ballot.votes.is_empty()
}
