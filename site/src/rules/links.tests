const winter = Choices { season: 7, plan: :winter, rival: :merciless, first_sender: :you }

test "a link has the words that README.md gives for each choice" {
  (choices, query) = each(
    (winter, "season=7&plan=winter&rival=brunhilde&first=you"),
    (
      Choices { season: none, plan: :summer, rival: :careless, first_sender: :rival },
      "season=classic&plan=summer&rival=philippa&first=her",
    ),
    (
      Choices { season: 999, plan: :folly, rival: :shrewd, first_sender: :rival },
      "season=999&plan=folly&rival=hortensia&first=her",
    ),
  )
  expect query_for(choices) == query and read(query) == :link(choices)
}

test "all 18,000 links read back as the choices that they were made from" {
  (plan, rival, first_sender) = (each(Plan.all), each(Rival.all), each(Queen.all))
  for number in 0..=999 {
    choices = Choices { season: Season.of(number), plan, rival, first_sender }
    expect read(query_for(choices)) == :link(choices)
  }
}

test "the parts may come in any order, among any others" (ranks: [u8; 8]) {
  parts =
    "season=7 plan=winter rival=brunhilde first=you from=chat from=% Season=8 plans".words().list()
  order = List.filled_by(8, i => i).sorted_by(i => ranks[i])
  expect read(order.map(i => parts[i]).join("&")) == :link(winter)
}

test "a season's number is read as New match reads it" {
  number = each("007", "%207%20", "+7", "%2B7", "%37")
  expect read("season={number}&plan=winter&rival=brunhilde&first=you") == :link(winter)
}

test "any other season is unreadable" {
  word =
    each("0", "1000", "-3", "2.5", "", "7+7", "%", "%FF", "Classic", "classic+", "9".repeat(20))
  expect read("season={word}&plan=winter&rival=brunhilde&first=you") == :unreadable
}

test "a part that's missing, repeated, empty, in capitals or alone makes a link unreadable" {
  whole = query_for(winter)
  (name, value) =
    each(("season", "7"), ("plan", "winter"), ("rival", "brunhilde"), ("first", "you"))
  part = "{name}={value}"
  for wrong in ["", "{part}&{part}", "{part}&{name}", name, "{name}=", part.upper_ascii()] {
    expect read(whole.replace(part, wrong)) == :unreadable
  }

  expect read(part) == :unreadable and read(name) == :unreadable
}

test "only the link's own words will do, in lower case" {
  (right, wrong) = each(
    ("winter", "Winter"),
    ("winter", "winter+"),
    ("brunhilde", "Brunhilde"),
    ("brunhilde", "merciless"),
    ("you", "YOU"),
    ("you", "rival"),
  )
  expect read(query_for(winter).replace(right, wrong)) == :unreadable
}

test "a query with none of the four parts isn't a link" {
  expect read(each("", "&", "from=chat", "from=season", "SEASON=7&seasons=7", "%")) == :no_link
}
