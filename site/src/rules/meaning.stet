// What a linked phrase tells the reader, apart from the words that it uses.
import ./calendar { Weekday, WrittenDate }
import ./names { Name }

// "The castle we saw yesterday" is about a visit, looks back, and says that it's one day away.
pub data Meaning { about: Target, side: Side, says: Saying }

// Whether it's a date that no day had when it was written.
pub fn Meaning.is_stray_date(self) -> Bool { @says is :dated(_, _) and @about == :unknown }

pub type Target =
  | this_day
  | day_before  // Whichever day that is, as in "after our last night in Bath".
  | day(id: Int)
  | visit(day_id: Int, name: Name)
  | unknown  // Nothing in the tour fitted the words when they were written.

// The rest of the sentence has a tense that suits the side, so a rewrite never changes it.
pub type Side = back | same_day | ahead

pub type Saying =
  | days_away(Int)  // "yesterday", "in three days"
  | near_day(Int)  // "yesterday's", where a count of days wouldn't fit the sentence
  | weekday(Weekday)  // "on Tuesday"
  | fixed_weekday(Weekday)  // "the Saturday market", which doesn't move when the tour does
  | dated(Weekday, WrittenDate)  // "Monday 10 May", which may be a festival's and so stays put
  | day_number(Int)  // "on day 4"
  | some_time  // "we saw", "later in the tour"
  | night(Scope, Rank)  // "our second night in Bath"
  | ranked_day(DayScope, Rank)  // "our third day", "our last full day in Bath"
  | stay_length(Scope, Int)  // "three nights in Bath"
  | nights_left(Scope, Int)  // "the next three nights", of which the first is tonight
  | tour_nights(Int)  // "a seven-night tour"
  | tour_days(Int)  // "an eight-day tour"
  | reaching_town(town: Name, is_return: Bool)  // "we arrive in Bath", "we return to Bath"
  | reaching_hotel(is_return: Bool)  // "we return to our hotel"
  | leaving(town: Name)  // "we leave Bath"

// Whether it names a day, rather than saying something about a night or a town.
pub fn Saying.tells_when(self) -> Bool {
  self is :days_away(_) | :near_day(_) | :weekday(_) | :dated(_, _) | :day_number(_)
}

// Which nights a phrase counts.
pub type Scope = whole_tour | town(Name) | hotel(Name) | same_town | same_hotel

// Which days a phrase counts.
pub type DayScope = all_days | full_days | full_days_in(town: Name)

pub type Rank = nth(Int) | nth_of(Int, Int) | last | only

pub fn side_of(today: Size, position: Size) -> Side {
  if position < today { :back } else if position == today { :same_day } else { :ahead }
}
