import ../helpers/tours { five_days }

fn named(text: Str) -> List<Text> {
  Places(five_days()).mentions(Passage(text)).map(mention => {
    if mention.is_weak { "{mention.name.text}?" } else { mention.name.text }
  })
}

fn town_after_to(text: Str) -> Text? {
  Places(five_days()).town_at(Passage(text), 1).map(((name, _)) => name.text)
}

expect named("From conwy castle to the Roman Baths") == ["Conwy Castle", "Roman Baths"]

expect named("The cathedral, that castle and the gardens")
  == ["Wells Cathedral", "Conwy Castle", "Bodnant Garden"]

expect named("Tea in a garden") == ["Bodnant Garden?"]
expect named("Past Windsor Castle on the Bath road").is_empty()

expect town_after_to("To Bath for tea") == "Bath"
expect town_after_to("To London.") == "London"
expect town_after_to("To Bath Abbey") is none
expect town_after_to("To Bath’s abbey") is none
expect town_after_to("To Paris") is none
expect Places(five_days()).hotel_at(Passage("At the Swan"), 1)?.1 == 3

test "a name doesn't run over a full stop, and its noun comes before any “of”" {
  var tour = five_days()
  tour.update(Day { ..tour.days[4], visits: [Name("The Tower of London")] })
  expect Places(tour).mentions(Passage("Past the tower")).map(mention => mention.day_id) == [5]
  expect named("We leave Conwy. Castle walls fade.").is_empty()
}
