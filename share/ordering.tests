import ./plan { plan_of, week }

// "a-b" is the talk a, an open week, and the talk b.
fn order_of(text: Str) -> Order {
  List.filled_by(text.size, i => if text[i] == '-' { none } else { some(Text(text[i..i + 1])) })
}

expect moved(order_of("abc-"), 3, 1) == order_of("a-bc")
expect moved(order_of("abc-"), 0, 2) == order_of("bca-")
expect taken_off(order_of("abc"), 1) == order_of("a-c")

test "a talk that's added uses up the nearest open week after it, or else before it" {
  expect added(order_of("-ab-c-"), "x", 1) == order_of("-xabc-")
  expect added(order_of("a-b"), "x", 1) == order_of("axb")
  expect added(order_of("-a-bc"), "x", 4) == order_of("-abxc")
  expect added(order_of("a-"), "x", 2) == order_of("ax")
}

test "if no week is open, the last talk makes room" {
  expect added(order_of("abc"), "x", 0) == order_of("xab")
  expect added(order_of("abc"), "x", 3) == order_of("abx")
  expect added(order_of(""), "x", 0) == order_of("")
}

test "a preview moves talks, and leaves the past and the absences where they are" {
  weeks = [week(4, "ana"), week(11, "beto", away: "caro"), week(18, "caro"), week(25, "dani")]
  shown = preview(Plan { ..plan_of(weeks), today: weeks[1].date }, ["18", none, "11"])
  expect shown.weeks.map(it => it.talk?.id) == ["4", "18", none, "11"]
  expect shown.weeks.map(it => shown.is_off(it)) == [false, true, false, false]
  expect shown.unscheduled.map(it => it.id) == ["25"]
}
