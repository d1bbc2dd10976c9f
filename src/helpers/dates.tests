// Dates and orders for scenes. A scene starts on Monday, March 1, 2027, at 6 in the morning in
// Buenos Aires.
import calls { Seen }
import time { Date }
import server/scenarios { TestClient }
import ../../share/plan { Slot }
import ../overview
import ../schedule

pub fn march(day: Int) -> Date { Date.of(2027, 3, day) else panic("March has that day") }

pub fn slots_of(member: TestClient) -> List<Slot> {
  member.send(Server.overview.plan()).weeks.map(week => week.slot())
}

// Puts these talks in the coming weeks, in order.
pub fn arrange_as(organizer: TestClient, talk_ids: [Text?]) {
  seen = organizer.send(Server.overview.plan()).coming_weeks().map(week => week.slot())
  organizer.send(Server.schedule.arrange(Seen.of(seen), filled(seen, talk_ids)))
}

pub fn filled(slots: [Slot], talk_ids: [Text?]) -> List<Slot> {
  List.filled_by(slots.size, i => Slot { date: slots[i].date, talk_id: talk_ids[i] })
}
