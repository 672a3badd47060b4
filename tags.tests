// Each word is one volunteer's vote, and "-" is a blank frame.
fn outcome(words: Str, min_votes: Int = 2, min_percent: Int = 66) -> Text {
  var ballot = Ballot {}
  for index, word in words.words().list() {
    ballot.cast("volunteer {index}", if word == "-" { :blank } else { :species(word) })
  }

  match settled_tag(ballot.votes, Agreement { min_votes, min_percent }) {
    some(:species(name)) => name
    some(:blank) => "blank"
    none => "unsettled"
  }
}

expect outcome("") == "unsettled"
expect outcome("fox") == "unsettled"
expect outcome("fox", min_votes: 1) == "fox"
expect outcome("fox fox") == "fox"
expect outcome("dog fox fox") == "fox"
expect outcome("dog fox fox", min_percent: 67) == "unsettled"
expect outcome("dog fox fox fox", min_percent: 75) == "fox"
expect outcome("dog dog fox fox", min_percent: 51) == "unsettled"
expect outcome("- fox -") == "blank"

test "a volunteer who votes again changes their vote, and doesn't add one" {
  var ballot = Ballot {}
  ballot.cast("ann", :species("fox"))
  ballot.cast("ann", :species("dog"))
  expect ballot.votes == [Vote { volunteer: "ann", tag: :species("dog") }]

  ballot.withdraw("bob")
  expect ballot.votes.size == 1
  ballot.withdraw("ann")
  expect ballot.votes.is_empty()
}
