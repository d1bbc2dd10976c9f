// Chooses the recaps that make the most of a talk's time. No idea's recap changes what another's
// closes, so this is the knapsack problem.
import ./minutes { Length, Minutes }

// A recap that a talk could give, and how many gaps it would close in that talk and in later ones.
pub data Offer { key idea: Text, length: Length, here: Int, later: Int }

// What some recaps add up to.
pub data Total { minutes: Int = 0, here: Int = 0, later: Int = 0 }

fn Total.plus(self, offer: Offer) -> Total {
  Total { minutes: @minutes + offer.length, here: @here + offer.here, later: @later + offer.later }
}

fn Total.beats(self, other: Total) -> Bool {
  if @here != other.here { return @here > other.here }
  if @later != other.later { return @later > other.later }
  @minutes < other.minutes
}

pub data Choice { offers: List<Offer> = [], total: Total = Total {} }

// Of two sets that tie, it takes the one with the earliest offer that the other lacks.
pub fn best(offers: [Offer], room: Minutes) -> Choice {
  // For each number of minutes, this has the best of the offers so far. They're tried from last to
  // first, so a newcomer wins a tie.
  var within = List.filled(room + 1, Choice {})
  for offer in reverse offers {
    for time in reverse offer.length..=room {
      total = within[time - offer.length].total.plus(offer)
      if not within[time].total.beats(total) {
        within[time] = Choice { offers: [offer] + within[time - offer.length].offers, total }
      }
    }
  }

  copy within[room]
}
