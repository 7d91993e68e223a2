import ../helpers/inputs { strung_together }
import ../helpers/tours { eight_days, five_days }
import ../rules/names { Name }
import ../rules/proofread { proofread }
import ../rules/prose { text_of }
import ../rules/tour { Day }

// Links a text on a day of the test tour, and gives each phrase with the day or visit it's about.
fn links(day: Size, text: Str) -> List<Text> { links_in(five_days(), day, text) }

fn links_in(tour: Tour, day: Size, text: Str) -> List<Text> {
  link_day(tour, day - 1, [:words(text)]).filter_map(piece => {
    :phrase(phrase) = piece else return none
    subject = match phrase.meaning.about {
      :this_day => "today"
      :day_before => "the day before"
      :day(id) => "day {id}"
      :visit(_, name) => name.text
      :unknown => "nothing"
    }

    state = match judge(tour, day - 1, phrase.meaning) {
      :agrees => ""
      :rewrite(_) => " (new words)"
      :flag(_) => " (flagged)"
    }

    "{phrase.text()}: {subject}{state}"
  })
}

test "a time is linked to the visit that its sentence names" {
  expect links(4, "The castle we saw yesterday was grander than the cathedral.")
    == ["yesterday: Conwy Castle"]
  expect links(2, "Tomorrow we see the garden.") == ["Tomorrow: Bodnant Garden"]
  expect links(1, "On Wednesday we reach Conwy Castle.") == ["Wednesday: Conwy Castle"]
  expect links(3, "Today we see the castle. Today is fine.") == ["Today: Conwy Castle"]
}

test "a time that's wrong when it's typed needs new words, or is flagged" {
  expect links(5, "Conwy Castle, which we saw yesterday") == ["yesterday: Conwy Castle (new words)"]
  expect links(2, "The castle we saw yesterday") == ["yesterday: Conwy Castle (flagged)"]
  expect links(1, "On Wednesday we saw the castle") == ["Wednesday: Conwy Castle (flagged)"]
  expect links(1, "Tomorrow we sleep in Conwy") == ["Tomorrow: day 3 (new words)"]
  expect links(3, "It is Friday.") == ["Friday: today (new words)"]
  expect links(5, "We rest tomorrow.") == ["tomorrow: nothing (flagged)"]
}

test "a time with no visit is linked to its day" {
  expect links(1, "Tomorrow we picnic in a garden.") == ["Tomorrow: day 2"]
  expect links(3, "The castle is calmer than yesterday.") == ["yesterday: day 2"]
  expect links(3, "A quiet Wednesday, with Friday to come.")
    == ["Wednesday: today", "Friday: day 5"]
  expect links(1, "The castle was built in three days.").is_empty()
}

test "a date is linked to its visit, or else to the day that has it" {
  expect links(1, "We see Conwy Castle on Monday 10 May.")
    == ["Monday 10 May: Conwy Castle (flagged)"]
  expect links(1, "We dine in Conwy on Tuesday 11 May.") == ["Tuesday 11 May: day 2"]
  expect links(1, "We rest on Friday 11 May.") == ["Friday 11 May: day 2 (flagged)"]
  expect links(1, "We rest on Monday 10 May 2026.") == ["Monday 10 May 2026: nothing (flagged)"]
  expect links(1, "Today is Tuesday 11 May.") == ["Tuesday 11 May: today (flagged)"]
  expect links(1, "We saw the castle on Wednesday 12 May.")
    == ["Wednesday 12 May: Conwy Castle (flagged)"]
  expect links(3, "We return to Bath on Thursday 13 May.")
    == ["return to Bath: day 4", "Thursday 13 May: day 4"]
}

test "the punctuation inside a date doesn't cut it off from its sentence" {
  date = each("Wednesday, May 12th", "Wednesday, May 12, 2027", "Wednesday Aug. 11")
  expect links(1, "On {date} we saw the castle.") == ["{date}: Conwy Castle (flagged)"]
  expect links(1, "On {date} we see the cathedral.") == ["{date}: Wells Cathedral (flagged)"]
}

test "a look back needs no time at all" {
  expect links(4, "Like the castle we saw") == ["we saw: Conwy Castle"]
  expect links(2, "Having seen Conwy Castle") == ["Having seen: Conwy Castle (flagged)"]
  expect links(3, "The castle we saw this morning").is_empty()
  expect links(4, "We return to the Roman Baths") == ["return to: Roman Baths"]
  expect links(5, "We saw Stonehenge and Conwy Castle")
    == ["We saw: Stonehenge", "Conwy Castle: Conwy Castle"]
}

test "each way of looking back or ahead without a time is flagged on the wrong side of its visit" {
  day = each(1, 2, 4, 5)
  back =
    each("We have already seen", "You’ve visited", "We first glimpsed", "Earlier in the tour came")
  ahead = each("We will see", "You’ll visit", "Later on our trip comes")
  expect links(day, "{back} the castle.").map(link => link.ends_with("(flagged)")) == [day < 3]
  expect links(day, "{ahead} the castle.").map(link => link.ends_with("(flagged)")) == [day > 3]
}

test "nights and towns are about today, unless the sentence says otherwise" {
  expect links(4, "After the castle we saw yesterday, we return to Bath.")
    == ["yesterday: Conwy Castle", "return to Bath: today"]
  expect links(3, "Tomorrow, we return to Bath.") == ["Tomorrow: day 4", "return to Bath: day 4"]
  expect links(3, "We return to Bath on Thursday.") == ["return to Bath: day 4", "Thursday: day 4"]
  expect links(3, "After our second night in Bath we leave Bath.")
    == ["our second night in Bath: the day before", "leave Bath: today"]
  expect links(3, "We save the spa for our last night in Bath.")
    == ["our last night in Bath: day 4"]
  expect links(2, "It is our last night in Bath.") == ["our last night in Bath: today (new words)"]
}

test "a time in another clause doesn't hide a look back at a later visit" {
  expect links(1, "On Wednesday, we saw Conwy Castle.") == ["Wednesday: Conwy Castle (flagged)"]
  expect links(1, "Wednesday is wet, and we saw Conwy Castle.")
    == ["Wednesday: Conwy Castle", "we saw: Conwy Castle (flagged)"]
}

test "however its time is put, a look back is flagged just when its visit lies ahead" {
  time = each("on Wednesday", "on day 3", "on Wednesday 12 May", "on Wednesday, May 12th")
  (verb, comma, day) = (each("we saw", "having seen"), each("", ","), each(1, 2, 4, 5))
  text = each("{time}{comma} {verb} Conwy Castle", "{verb} the castle{comma} {time}")
  expect links(day, text).any(link => link.ends_with("(flagged)")) == (day < 3)
}

test "a look back at a later visit is flagged, whatever else its sentence names" {
  (time, day) = (each("", " yesterday", " on Monday", " on day 1"), each(2, 4))
  seen = each(
    "the castle we saw",
    "Conwy Castle, which we saw",
    "we visited the castle",
    "having seen Conwy Castle",
  )
  text = each(
    "{seen}{time} and not Stonehenge",
    "Unlike Stonehenge {seen}{time}",
    "{seen}{time} near Stonehenge",
  )
  expect links(day, text).any(link => link.ends_with("Conwy Castle (flagged)")) == (day < 3)
}

test "a time is for what was seen then, though another visit would bear it out" {
  text = each(
    "The castle we saw yesterday",
    "We saw Conwy Castle yesterday",
    "Yesterday we saw the castle",
  )
  expect links(5, "{text} near the cathedral").map(link => link.lower_ascii())
    == ["yesterday: conwy castle (new words)"]
  expect links(5, "We saw the castle before yesterday’s cathedral")
    == ["yesterday’s: Wells Cathedral"]
}

test "a later visit that's only named beside a look back isn't flagged" {
  text = each(
    "Before Conwy Castle we saw Stonehenge",
    "Before Conwy Castle we saw a ring at Stonehenge",
    "Conwy Castle is newer than Stonehenge, which we saw yesterday",
    "We saw Stonehenge yesterday, and Conwy Castle is next",
    "We saw Stonehenge and Conwy Castle comes next",
    "Having seen Stonehenge, Conwy Castle, our next stop, will seem new",
  )
  expect not links(2, text).any(link => link.ends_with("(flagged)"))
}

// Each of these names a visit, on the day that's given.
const sights: List<(Text, Text, Int)> = [
  ("Stonehenge", "Stonehenge", 1),
  ("the baths", "Roman Baths", 2),
  ("Conwy Castle", "Conwy Castle", 3),
  ("the garden", "Bodnant Garden", 3),
  ("the cathedral", "Wells Cathedral", 4),
]

test "every sight in a list that we saw is followed, and flagged just when it lies ahead" {
  listed = [0, 1, 2].map(_ => sights[each(0..sights.size)])
  if Set.of(listed).size < listed.size { return }
  (first, second, third) = (listed[0].0, listed[1].0, listed[2].0)
  text = each(
    "We saw {first}, {second} and {third}.",
    "Having seen {first}, {second}, and {third}, we rest.",
    "We saw {first}, the green hills, {second}, a river and {third}.",
    "We visited {first} and {second} and {third} in the rain.",
  )

  for day in 1..=5 {
    found = links(day, text)
    for (_, name, seen_on) in listed {
      link = if seen_on < day { ": {name}" } else { ": {name} (flagged)" }
      if seen_on != day { expect found.any(other => other.ends_with(link)) }
    }
  }
}

const joints: List<Text> = [" ", ". ", ".", "! ", ", ", " and ", " & ", " then ", "-", "’s ", ": "]

test "however a sight's name is punctuated, it's linked as a plain name would be" {
  sight = "Old{joints[each(0..joints.size)]}Mill{joints[each(0..joints.size)]}House"
  text = each(
    "We saw NAME yesterday.",
    "Like NAME, which we saw.",
    "NAME is what we see tomorrow.",
    "We saw Stonehenge and NAME.",
  )

  var tour = five_days()
  tour.update(Day { ..tour.days[2], visits: [Name(sight)] })
  for day in 1..=5 {
    expect links_in(tour, day, text.replace("NAME", sight))
      == links(day, text.replace("NAME", "Conwy Castle"))
        .map(link => link.replace("Conwy Castle", sight))
  }
}

test "a look back is found through a participle or a pronoun" {
  expect links(2, "Unlike Conwy Castle, seen yesterday, it's small.")
    == ["yesterday: Conwy Castle (flagged)"]
  expect links(2, "Remember the castle? We saw it yesterday.")
    == ["yesterday: Conwy Castle (flagged)"]
  expect links(4, "We revisit the Roman Baths.") == ["revisit: Roman Baths"]
}

test "a time carries on through its sentence, where today wouldn't fit" {
  expect links(2, "Tomorrow we rise early and arrive in Conwy.")
    == ["Tomorrow: day 3", "arrive in Conwy: day 3"]
  expect links(2, "Tomorrow is long, so we return to our hotel.")
    == ["Tomorrow: day 3", "return to our hotel: today"]
}

test "figures of speech and opening hours aren't about the tour" {
  expect links(3, "The stars of tomorrow sing. The castle is closed on Monday.").is_empty()
}

test "a night with no town counts whichever way makes it true" {
  expect links(3, "Our third night") == ["Our third night: today"]
  expect links(3, "Our only night") == ["Our only night: today"]
  expect links(3, "Our fifth night") == ["Our fifth night: today (new words)"]
}

const fragments: List<Text> = [
  "the castle ", "we saw ", "yesterday", "tomorrow ", "’s ", "our ", "last ", "night ", "in ",
  "Bath", ", ", ". ", "two", "-night ", "stay ", "nights ", "return to ", "on ", "Friday ", "Môn ",
  "a ", "first of ", "days ", "ago", "Stonehenge ", "and ", "after ", "leave ", "day ", "\n",
  "market", " ", "14", "th ", "May ", "the ", "2027", "next ", "the garden", "was ", "where ",
  "to ",
]

type Picks = List<u8> where it.size <= 80

test "linking never changes the text, and a second pass changes nothing" (picks: Picks, day: u8) {
  text = strung_together(fragments, picks)
  (tour, today) = (five_days(), Int(day) % 5)
  linked = link_day(tour, today, [:words(text)])
  expect text_of(linked) == text
  expect link_day(tour, today, linked) == linked
}

test "whatever is typed is shown as typed, until the tour changes" (picks: Picks, day: u8) {
  text = strung_together(fragments, picks)
  var tour = five_days()
  today = Int(day) % 5
  tour.set_prose(today, link_day(tour, today, [:words(text)]))
  expect text_of(proofread(tour)[today].pieces()) == text
}

test "a day of six thousand words is linked" {
  text = "The castle we saw yesterday was grand, and tomorrow we return to London. ".repeat(460)
  expect links(4, text).size == 3 * 460
}

test "so is a day of two thousand words that has line breaks and no full stops" {
  text = "On Monday we left London, and last night the band sang\n".repeat(200)
  expect links(4, text).size == 2 * 200
}

test "the second of two sights that we saw is flagged if it lies ahead" {
  expect links(2, "We saw Stonehenge and Conwy Castle.")
    == ["We saw: Stonehenge", "Conwy Castle: Conwy Castle (flagged)"]
  expect links(4, "We saw the baths and the garden.")
    == ["We saw: Roman Baths", "garden: Bodnant Garden"]
}

test "a plan for today isn't a look back because it mentions history" {
  expect links(3, "On Wednesday we visit the house where the poet was born.")
    == ["Wednesday: today"]
}

test "what's said to describe a place doesn't change the tense of the time before it" {
  (day, time) = (each(1, 3, 5), each("Wednesday", "day 3", "Wednesday 12 May"))
  plan = each("On {time} we visit a mill", "We spend {time} at a mill", "On {time} we saw a mill")
  description = each(
    " where the poet was born",
    ", which was built in 1750",
    " that kings visited",
    " whose wheels were never still",
    " to learn how wool was spun",
    " that can be seen for miles",
  )

  expect links(day, "{plan}{description}.") == links(day, "{plan}.")
}

test "a true mention of a night isn't rewritten to be about some other night" {
  expect links(1, "On the last night of our tour there is a gala dinner.")
    == ["the last night of our tour: day 4"]
  expect links(3, "The pub we enjoyed on our first night was better.") == ["our first night: day 1"]
  expect links(2, "The stones we saw yesterday are floodlit for our second night in Bath.")
    == ["yesterday: day 1", "our second night in Bath: today"]
}

// Each of these is a true name for the night of the day that's given.
const named_nights: List<(Text, Int)> = [
  ("our first night", 1),
  ("our second night", 2),
  ("our first night in Bath", 1),
  ("our second evening in Bath", 2),
  ("our only night in Conwy", 3),
  ("the third night of the tour", 3),
  ("our last night in Bath", 4),
  ("the last night of our tour", 4),
]

test "what's true of a night when it's typed follows that night, from any day" {
  ((night, its_day), day) = (named_nights[each(0..named_nights.size)], each(1..=5))
  text = if its_day < day {
    each("The pub we enjoyed on {night} was better.", "It recalls the band from {night}.")
  } else if its_day > day {
    each("On {night} we dine out.", "We save the spa for {night}.", "You will love {night}.")
  } else {
    each(
      "On {night} we dine out.",
      "After {night} we move on.",
      "The hills we saw yesterday glow for {night}.",
      "The hills we cross tomorrow glow for {night}.",
    )
  }

  expect links(day, text).last()
    == "{night}: {if its_day == day { "today" } else { "day {its_day}" }}"
}

test "next Monday isn't today" {
  expect links_in(eight_days(), 1, "Next Monday we see Kew.") == ["Monday: Kew (flagged)"]
}

test "today's weekday is flagged if it's said of a day that's a week away, and not otherwise" {
  (day, near, far) = each((1, "Stonehenge", "Kew"), (8, "Kew", "Stonehenge"))
  (text, is_far) = each(
    ("On Monday we see {far}.", true),
    ("{far} is ours on Monday.", true),
    ("Next Monday is free.", true),
    ("Unlike last Monday, it's dry.", true),
    ("On Monday we see {near}.", false),
    ("On Monday we see {near} before {far}.", false),
    ("On Monday we pass near Conwy Castle.", false),
    ("It is Monday at last, like the day at {far}.", false),
    ("Our last Monday is free.", false),
  )

  found = links_in(eight_days(), day, text)
  expect if is_far { found[0].ends_with("(flagged)") } else { found == ["Monday: today"] }
}

test "the nights that we spend in a town aren't taken for tonight's in another" {
  expect links(2, "Tomorrow we see Conwy, where we spend two nights.")
    == ["Tomorrow: day 3", "two nights: day 3 (new words)"]
}

test "the next nights begin tonight, unless a time says otherwise" {
  expect links(3, "We have the next two nights in Bath.")
    == ["the next two nights in Bath: today (flagged)"]
  expect links(2, "Tomorrow we settle in for the next two nights.")
    == ["Tomorrow: day 3", "the next two nights: day 3 (new words)"]
}

test "a day is taken for today, unless its sentence points to another that it's true of" {
  expect links(2, "Our last day is free.") == ["Our last day: today (new words)"]
  expect links(2, "On our last day we rest.") == ["our last day: day 5"]
  expect links(4, "The pub we enjoyed on our first day.") == ["our first day: day 1"]
  expect links(3, "After our second day we rest.") == ["our second day: the day before"]
  expect links(4, "Tomorrow is our last day.") == ["Tomorrow: day 5", "our last day: day 5"]
  expect links(2, "Yesterday was our first day.") == ["Yesterday: day 1", "our first day: day 1"]
}

test "a full day that's typed on a day that isn't one is flagged, unless another is meant" {
  expect links(1, "Our first full day is on foot.") == ["Our first full day: today (flagged)"]
  expect links(1, "We rest for our first full day.") == ["our first full day: day 2"]
  expect links(1, "Our first full day is tomorrow.")
    == ["Our first full day: day 2", "tomorrow: day 2"]
}
