import ../helpers/tours { five_days }
import ./names { Name }

fn days_offered(today: Size, meaning: Meaning) -> List<Int> {
  choices(five_days(), today, meaning).map(choice => choice.position + 1)
}

test "a look back is offered the earlier days, each with its visits" {
  yesterday = Meaning { about: :unknown, side: :back, says: :days_away(-1) }
  expect days_offered(3, yesterday) == [1, 1, 2, 2, 3, 3, 3]
  expect days_offered(0, yesterday).is_empty()
}

test "a night in the present tense is offered the nights in its town that are still to come" {
  night = Meaning { about: :this_day, side: :same_day, says: :night(:town(Name("Bath")), :last) }
  expect days_offered(1, night) == [2, 4]
}

test "a look back can't be pointed at today, from where it could go on to a later visit" {
  castle = Target.visit(3, Name("Conwy Castle"))
  says = each(Saying.weekday(:wednesday), Saying.day_number(3))
  expect days_offered(1, Meaning { about: castle, side: :back, says }) == [1, 1]
}
