// The chain that a first visit shows. No single day suits it, and one household can bridge the gap.
import ./availability { Availability }
import ./chain { Chain, Household }
import ./days { Day }

pub fn chain_for(today: Day) -> Chain {
  monday = first_monday(today)
  Chain {
    name: "Example: Mill Lane chain",
    exchange: monday,
    weeks: 5,
    households: [
      Household {
        name: "Priya Shah",
        notice_days: 14,
        mortgage_expiry: monday + 18,
        availability: away(monday, [(15, 16)]),
      },
      Household {
        name: "Tom and Ellie Ward",
        home: "Flat 2, Canal Wharf",
        price: 215_000,
        notice_days: 7,
        mortgage_expiry: monday + 31,
        availability: away(monday, [(9, 10)]),
      },
      Household {
        name: "The Okafors",
        home: "14 Mill Lane",
        price: 340_000,
        notice_days: 10,
        mortgage_expiry: monday + 60,
        max_nights: 7,
        availability: away(monday, [(28, 30)]),
      },
      Household {
        name: "Dan Kowalski",
        home: "8 Orchard Rise",
        price: 465_000,
        notice_days: 3,
        availability: away(monday, [(15, 22)]),
      },
      Household {
        name: "Margaret Bell",
        home: "The Old Forge",
        price: 610_000,
        notice_days: 15,
        availability: away(monday, [(24, 24), (31, 31)]),
      },
    ],
  }
}

// The example needs its third and fourth weeks to be free of bank holidays.
fn first_monday(today: Day) -> Day {
  var monday = days.date(today).monday().day_number() + 7
  while days.working_days(monday + 14, monday + 27).size < 10 { monday += 7 }
  monday
}

fn away(monday: Day, spans: [(Int, Int)]) -> Availability {
  var result = Availability {}
  for (first, last) in spans {
    result.list(availability.Span { first: monday + first, last: monday + last })
  }

  result
}
