// Each offer is its length and the gaps that it closes here and later. They're named a, b, c…
fn chosen(room: Minutes, offers: [(Length, Int, Int)]) -> Text {
  best(lettered(offers), room).offers.map(it => copy it.idea).join("")
}

fn lettered(offers: [(Length, Int, Int)]) -> List<Offer> {
  List.filled_by(offers.size, i => {
    (length, here, later) = offers[i]
    Offer { idea: "abcdefghij"[i..i + 1], length, here, later }
  })
}

test "two short recaps beat the one that closes the most, or the most for its length" {
  expect chosen(10, [(6, 5, 0), (5, 3, 0), (5, 3, 0)]) == "bc"
}

test "a gap in this talk outweighs any number of later ones, and those outweigh minutes" {
  expect chosen(5, [(5, 0, 900), (5, 1, 0)]) == "b"
  expect chosen(5, [(1, 1, 0), (5, 1, 1)]) == "b"
  expect chosen(5, [(5, 1, 1), (4, 1, 1)]) == "b"
}

test "a tie goes to the set with the earliest idea that the other lacks" {
  expect chosen(10, [(5, 1, 0), (5, 1, 0), (5, 1, 0)]) == "ab"
  expect chosen(10, [(3, 1, 0), (5, 2, 0), (5, 2, 0), (7, 3, 0)]) == "ad"
  expect chosen(10, [(10, 2, 0), (5, 1, 0), (5, 1, 0)]) == "a"
}

test "nothing is chosen that closes no gap or doesn't fit" {
  expect chosen(30, [(1, 0, 0)]) == "" and chosen(4, [(5, 9, 9)]) == ""
  expect chosen(0, [(1, 1, 1)]) == "" and chosen(30, []) == ""
}

// These are small, so that sets often tie.
type Few = Int where 0 <= it <= 2
type Short = Int where 1 <= it <= 6
type Drawn = List<(Short, Few, Few)> where it.size <= 8

test "the choice is the best of all the sets that fit" (drawn: Drawn, room: Minutes) {
  offers = lettered(drawn.map(((length, here, later)) => (Length(length), Int(here), Int(later))))
  var sets: List<List<Offer>> = [[]]
  for offer in offers { sets += sets.map(set => set + [offer]) }

  winner = sets
      .filter(set => time_for(set) <= room)
      .max_by(
        set => (
          set.sum(it => it.here),
          set.sum(it => it.later),
          -time_for(set),
          offers.map(it => set.has(it)),
        )
      )
    else never

  (here, later) = (winner.sum(it => it.here), winner.sum(it => it.later))
  total = Total { minutes: time_for(winner), here, later }
  expect best(offers, room) == Choice { offers: winner, total }
}

fn time_for(set: [Offer]) -> Int { set.sum(it => Int(it.length)) }
