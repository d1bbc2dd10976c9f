// Small pieces that several screens draw.
import avatar { Avatar }
import locale
import time { Date }
import ../../share/plan { Member }

pub fn short_date(date: Date) -> Text { locale.date(date, :month_and_day) }
pub fn names(members: [Member]) -> Text { locale.list(members.map(member => member.name)) }

// A leaf from a calendar.
pub view DateTile(date: Date) {
  <time class="date-tile" datetime="{date}" title={locale.date(date, :full)}>
    <small>{locale.date(date, :short_month)}</small>
    <b>{date.day}</b>
  </time>
}

// The room, with a seat for each listener. Those who are `lost` come first, so that a column of
// these reads as a bar chart.
pub view Seats(listeners: List<Member>, lost: List<Member>) {
  <span class="seats" aria-hidden="true">
    for member in lost { <i class="lost" data-tip={member.name}></i> }
    for member in listeners if not lost.has(member) { <i data-tip={member.name}></i> }
  </span>
}

pub view Byline(speaker: Member) {
  <span class="byline"><Avatar name={speaker.name}/><span>{speaker.name}</span></span>
}

pub view IdeaChips(ideas: List<Text>, empty: Str) {
  if ideas.is_empty() {
    <p class="muted">{empty}</p>
  } else {
    <ul class="chips">
      for idea in ideas { <li class="badge">{idea}</li> }
    </ul>
  }
}
