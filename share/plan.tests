// Plans for the other tests in this folder.

const names: [Str] = ["ana", "beto", "caro", "dani"]

pub fn member(name: Str) -> Member { Member { id: name, name } }

// A week in March 2027. Each list is written as words with spaces between them.
pub fn week(
  day: Int,
  speaker: Str,
  explains: Str = "",
  assumes: Str = "",
  recaps: Str = "",
  away: Str = "",
) -> Week {
  talk = Talk {
    id: "{day}",
    speaker: member(speaker),
    title: "Talk {day}",
    explains: words(explains),
    assumes: words(assumes),
    recaps: words(recaps),
  }

  Week { date: Date.of(2027, 3, day) else panic("March has that day"), talk, away: words(away) }
}

fn words(text: Str) -> List<Text> { text.words().list().map(word => Text(word)) }

// It's March 1, and the members are Ana, Beto, Caro and Dani.
pub fn plan_of(weeks: [Week]) -> Plan {
  today = Date { year: 2027, month: 3, day: 1 }
  Plan {
    today,
    my_id: "ana",
    is_organizer: false,
    members: names.map(member),
    weeks,
    unscheduled: [],
  }
}

pub fn names_of(members: [Member]) -> Text { members.map(it => copy it.name).join(" ") }

// A week for the test runner to make up. With so few ideas and members, they often meet.
pub type Name = ana | beto | caro | dani
pub type Idea = group | ring | ideal
pub type Mention = explains(Idea) | assumes(Idea) | recaps(Idea)
pub data Sketch { speaker: Name?, mentions: List<Mention>, away: List<Name> }

pub fn sketched(sketches: [Sketch]) -> Plan {
  plan_of(List.filled_by(min(sketches.size, 8), i => sketched_week(i + 1, sketches[i])))
}

fn sketched_week(day: Int, sketch: Sketch) -> Week {
  away = sketch.away[..min(sketch.away.size, 3)].map(it => Text(it.name)).join(" ")
  speaker = sketch.speaker else return Week { ..week(day, "ana", away: away), talk: none }
  var explains = "", assumes = "", recaps = ""
  for idea in Idea.all {
    if sketch.mentions.has(:assumes(idea)) {
      assumes.add(" {idea.name}")
    } else if sketch.mentions.has(:explains(idea)) {
      explains.add(" {idea.name}")
      continue
    }

    if sketch.mentions.has(:recaps(idea)) { recaps.add(" {idea.name}") }
  }

  week(day, speaker.name, explains: explains, assumes: assumes, recaps: recaps, away: away)
}
