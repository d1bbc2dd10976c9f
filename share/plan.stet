// The seminar as every member sees it.
import time { Date }
import ./about { About }
import ./minutes { Length, Minutes, usual_length, usual_minutes }

pub data Member { key id: Text, name: Text }

pub data Talk {
  key id: Text,
  speaker: Member,
  title: Text,
  summary: Text = "",
  explains: List<Text> = [],
  assumes: List<Text> = [],
  recaps: List<Text> = [],
  minutes: Minutes = usual_minutes,  // for recaps
  preferences: List<Preference> = [],
}

// What a speaker has said about recapping an idea in one talk.
pub data Preference { idea: Text, length: Length, is_ruled_out: Bool }

// These two compare names exactly, since the plan spells each idea one way (src/spellings.stet).
// That spares the page working out keys. The saved Talk in src/state.stet has to go by key.
pub fn Talk.length_of(self, idea: Str) -> Length {
  @preferences.first_where(it => it.idea == idea)?.length else usual_length
}

pub fn Talk.rules_out(self, idea: Str) -> Bool {
  @preferences.any(it => it.idea == idea and it.is_ruled_out)
}

pub fn Talk.minutes_used(self) -> Int { @recaps.sum(idea => Int(@length_of(idea))) }

// This is below zero if the talk is over its time.
pub fn Talk.minutes_left(self) -> Int { @minutes - @minutes_used() }

pub data Week {
  key date: Date,
  talk: Talk?,
  away: List<Text> = [],  // the ids of the members who miss it

  // The week has passed, and its speaker said that they were away. `away` can't tell that once
  // they've left, and leaving mustn't change which of their past talks count.
  was_missed_by_speaker: Bool = false,
}

pub fn Week.is_speaker_away(self) -> Bool {
  @talk is some(talk) and (@was_missed_by_speaker or @away.has(talk.speaker.id))
}

pub fn Week.explains(self, idea: Str) -> Bool { @talk is some(talk) and talk.explains.has(idea) }
pub fn Week.assumes(self, idea: Str) -> Bool { @talk is some(talk) and talk.assumes.has(idea) }
pub fn Week.recaps(self, idea: Str) -> Bool { @talk is some(talk) and talk.recaps.has(idea) }

// What the organizer decides about a week.
pub data Slot { date: Date, talk_id: Text? }

pub fn Week.slot(self) -> Slot { Slot { date: @date, talk_id: @talk?.id } }

// `weeks` are in the order of their dates, and `unscheduled` has the talks that have none yet, in
// the order of their ids.
pub data Plan {
  about: About = About {},
  today: Date,
  my_id: Text,
  is_organizer: Bool,
  members: List<Member>,
  weeks: List<Week>,
  unscheduled: List<Talk>,
}

pub spec fn Plan.is_in_order(self) -> Bool {
  every j in 0..@weeks.size {
    every i in 0..j { @weeks[i].date < @weeks[j].date }
  }
}

pub fn Plan.past_weeks(self) -> List<Week> { @weeks.filter(week => week.date < @today) }
pub fn Plan.coming_weeks(self) -> List<Week> { @weeks.filter(week => week.date >= @today) }

// A talk is off if its speaker is away. Someone who has left won't come to give theirs either,
// whichever coming week it's moved to.
pub fn Plan.is_off(self, week: Week) -> Bool {
  id = week.talk?.speaker.id else return false
  week.is_speaker_away() or (week.date >= @today and not @members.any(member => member.id == id))
}

pub fn Plan.first_to_explain(self, idea: Str) -> Week? {
  @weeks.first_where(week => week.explains(idea) and not @is_off(week))
}

// The weeks before that date that pass the test, leaving out those whose talks are off. Only these
// can have taught anything by then.
pub fn Plan.given_before(self, date: Date, is_wanted: fn(Week) -> Bool) -> List<Week> {
  @weeks.filter(week => week.date < date and is_wanted(week) and not @is_off(week))
}

// What the talks before that date explain, unless they're off, in the order that they first do.
pub fn Plan.explained_before(self, date: Date) -> List<Text> {
  claim every idea: Text { result.count_of(idea) <= 1 }
  claim every idea: Text {
    result.has(idea) == any week in @weeks {
      week.date < date and not @is_off(week) and week.explains(idea)
    }
  }

  without_repeats(@given_before(date, _ => true).flat_map(week => week.talk?.explains else []))
}

pub fn Plan.assumed_ideas(self) -> List<Text> {
  claim every idea: Text {
    result.has(idea) == any week in @weeks { week.assumes(idea) }
  }

  without_repeats(@weeks.flat_map(week => week.talk?.assumes else []))
}

pub fn Plan.talks(self) -> List<Talk> { @weeks.filter_map(week => week.talk) + @unscheduled }

pub fn Plan.week_of(self, talk_id: Str) -> Week? {
  @weeks.first_where(week => week.talk?.id == talk_id)
}

// Every idea that a talk mentions, in the order that they first come up.
pub fn Plan.ideas(self) -> List<Text> {
  without_repeats(@talks().flat_map(talk => talk.assumes + talk.recaps + talk.explains))
}

pub fn without_repeats(ideas: [Text]) -> List<Text> {
  claim every idea: Text {
    result.has(idea) == ideas.has(idea) and result.count_of(idea) <= 1
  }

  Map.of(ideas, idea => (idea, true)).keys()
}
