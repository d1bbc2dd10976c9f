// Chooses the recaps that make the most of a talk's time. No idea's recap changes what another's
// closes, so this is the knapsack problem.
import ./minutes { Length, Minutes }

// A recap that a talk could give, and how many gaps it would close in that talk and in later ones.
pub data Offer { key idea: Text, length: Length, here: Int, later: Int }

// What some recaps add up to.
pub data Total { minutes: Int = 0, here: Int = 0, later: Int = 0 }

fn Total.plus(self, offer: Offer) -> Total {
  Total { minutes: @minutes + offer.length, here: @here + offer.here, later: @later + offer.later }
}

fn Total.beats(self, other: Total) -> Bool {
  if @here != other.here { return @here > other.here }
  if @later != other.later { return @later > other.later }
  @minutes < other.minutes
}

pub data Choice { offers: List<Offer> = [], total: Total = Total {} }

pub spec fn minutes_of(offers: [Offer]) -> Int { offers.sum(it => Int(it.length)) }
spec fn here_of(offers: [Offer]) -> Int { offers.sum(it => it.here) }
spec fn later_of(offers: [Offer]) -> Int { offers.sum(it => it.later) }

spec fn Choice.adds_up(self) -> Bool {
  @total.minutes == minutes_of(@offers)
    and @total.here == here_of(@offers)
    and @total.later == later_of(@offers)
}

// The first three of the seminar's four rules.
spec fn is_as_good(a: [Offer], b: [Offer]) -> Bool {
  here_of(a) > here_of(b)
    or (here_of(a) == here_of(b) and later_of(a) > later_of(b))
    or (here_of(a) == here_of(b) and later_of(a) == later_of(b) and minutes_of(a) <= minutes_of(b))
}

spec fn named(offers: [Offer], ideas: [Text]) -> [Offer] { offers.filter(it => ideas.has(it.idea)) }

// It has only what's offered, it fits, and no other set that fits is better.
pub spec fn Choice.is_best_of(self, offers: [Offer], room: Int) -> Bool {
  @adds_up()
    and @total.minutes <= room
    and (every offer: Offer { @offers.count_of(offer) <= offers.count_of(offer) })
    and every ideas: List<Text> {
      if minutes_of(named(offers, ideas)) <= room { is_as_good(@offers, named(offers, ideas)) }
    }
}

// Of two sets that tie, it takes the one with the earliest offer that the other lacks.
pub fn best(offers: [Offer], room: Minutes) -> Choice {
  claim result.is_best_of(offers, room)

  // For each number of minutes, this has the best of the offers so far. They're tried from last to
  // first, so a newcomer wins a tie.
  var within = List.filled(room + 1, Choice {})
  for at, offer in reverse offers {
    invariant within.size == room + 1
    invariant every i in 0..=room { is_ideal(within[i], offers[at..], i) }

    for time in reverse offer.length..room + 1 {
      invariant within.size == room + 1
      invariant every i in 0..=room {
        is_ideal(within[i], offers[if i >= time or i < offer.length { at } else { at + 1 }..], i)
      }

      total = within[time - offer.length].total.plus(offer)
      if not within[time].total.beats(total) {
        within[time] = Choice { offers: [offer] + within[time - offer.length].offers, total }
      }
    }
  }

  prove every offer: Offer {
    ideal(offers, room).count_of(offer) <= offers.count_of(offer)
  } by {
    ideal_is_offered(offers, room, offer)
  }

  prove every ideas: List<Text> {
    if minutes_of(named(offers, ideas)) <= room {
      is_as_good(ideal(offers, room), named(offers, ideas))
    }
  } by {
    ideal_wins(offers, room, ideas)
  }

  copy within[room]
}

spec fn is_ideal(choice: Choice, offers: [Offer], room: Int) -> Bool {
  choice.adds_up() and choice.offers == ideal(offers, room)
}

// The best set either has the first offer or it doesn't.
spec fn ideal(offers: [Offer], room: Int) -> [Offer] {
  claim room < 0 or minutes_of(result) <= room

  first = offers.first() else return []
  without = ideal(offers[1..], room)
  if first.length > room { return without }
  with_it = [first] + ideal(offers[1..], room - first.length)
  if is_as_good(with_it, without) { with_it } else { without }
}

proof fn ideal_is_offered(offers: [Offer], room: Int, offer: Offer) {
  claim ideal(offers, room).count_of(offer) <= offers.count_of(offer)

  if offers.size > 0 {
    ideal_is_offered(offers[1..], room, offer)
    ideal_is_offered(offers[1..], room - offers[0].length, offer)
  }
}

proof fn ideal_wins(offers: [Offer], room: Int, ideas: [Text]) {
  claim if minutes_of(named(offers, ideas)) <= room {
    is_as_good(ideal(offers, room), named(offers, ideas))
  }

  if offers.size > 0 {
    ideal_wins(offers[1..], room, ideas)
    ideal_wins(offers[1..], room - offers[0].length, ideas)
  }
}
