// "Our only night" says where it is, so that it isn't taken for the whole tour's.
import ./helpers/sample_tours { sample_with }
import ./rules/accepting { accept_rewrites }
import ./rules/prose { text_of }

// Each is true on the day with this id, and counts the nights in Conwy.
const nights_in_conwy: List<(Int, Text)> = [
  (4, "Tonight is our first of three nights."),
  (4, "It's the first of our 3 nights, so we rest."),
  (4, "Your first evening is free."),
  (4, "We have our first night here."),
  (4, "It's our first of three nights in Conwy."),
  (4, "It's our first of three nights at our hotel."),
  (4, "It's our first of three nights there."),
  (4, "It's our first of three nights, here by the sea."),
  (6, "We have one last evening."),
  (6, "OUR THIRD OF THREE NIGHTS IS FREE."),
]

type Stays = List<u8> where it.size <= 4

// As the stay grows and shrinks, with each rewrite accepted, no guest should take it for the
// tour's.
test "a night that's once been called a stay's only one goes on saying where" (stays: Stays) {
  (id, typed) = nights_in_conwy[each(0..nights_in_conwy.size)]
  var tour = sample_with(id - 1, typed), has_been_only = false
  for stay in stays {
    others = [4, 5, 6].filter(other => other != id)
    for other in others { tour.move(other, :spare, 0) }
    for other in others[..Int(stay) % 3] { tour.move(other, :route, 3 + Int(stay) / 3 % 2) }
    accept_rewrites(edit tour, none)
    text = text_of(tour.day(id)?.prose else panic("it's never deleted")).lower_ascii()
    places =
      ["here", "in conwy", "at our hotel"].sum(place => text.split_text(place).list().size - 1)
    expect (text, places <= 1) == (text, true)
    if text.contains("only") { has_been_only = true }
    if has_been_only { expect (text, places) == (text, 1) }
  }
}
