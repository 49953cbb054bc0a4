fn refusal(rows: Str) -> Text {
  _ = parse("channel,lasers,filters\n{rows}") catch e { return e.message }
  "accepted"
}

test "a channel may have several lasers and filters" {
  expect parse("Channel;Lasers;Filters\nFar red; 561 + 632,8 ;LP650+detector\n")
    == [Entry { name: "Far red", lasers: [561, 632.8], filters: ["LP650", "detector"] }]
}

test "each mistake is explained" {
  expect parse(each("", "Green,488,A\n")) fails Mistake {
    message: "the first row has to be: channel,lasers,filters",
  }

  expect refusal("") == "there are no channels"
  expect refusal("Green,488") == "line 2: expected a channel's name, its lasers and its filters"
  expect refusal(",488,A") == "line 2: the channel has no name"
  expect refusal("Green,,A") == "line 2: \"\" isn't a number"
  expect refusal("Green,488+488.0,A") == "line 2: the laser 488.0 is listed twice"
  expect refusal("Green,488,A\ngreen,405,B") == "line 3: there's already a channel called green"
  expect refusal(each("Green,488,525/50", "Green,488,A+"))
    == "line 2: a filter's name is that of its file, so it can't be empty or have a / in it"
}

test "two lasers with a comma between them aren't read as one" {
  expect refusal("Green,\"488,561\",A")
    == "line 2: 488,561 could mean 488 + 561 or 488.561. Write it as one of those"
}

type Laser = Int where 200 <= it <= 1300

test "a list of lasers is read as those lasers, or refused unless it has + between them" (
  first: Laser,
  second: Laser,
) {
  between = each("+", " + ", ",", ", ", ";", "/", " ", "-", "&")
  entries = parse("channel,lasers,filters\nA,\"{first}{between}{second}\",F") catch _ {
    expect not between.contains("+") or first == second
    return
  }

  expect entries[0].lasers == [Nanometers.units(first * 1000), Nanometers.units(second * 1000)]
}
