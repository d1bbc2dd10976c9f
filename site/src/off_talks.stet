// What the screens say about a talk that can't be given.
import locale
import messages
import ../../share/briefing
import ../../share/plan { Plan, Week }

pub view OffBadge(plan: Plan, week: Week) {
  if plan.is_off(week) {
    <span class="badge danger off">
      {say(if week.is_speaker_away() { :away_badge } else { :left_badge })}
    </span>
  }
}

pub view OffAlert(week: Week) {
  speaker = week.talk?.speaker else return

  <p class="alert danger">
    {say(if week.is_speaker_away() { :away(speaker.name) } else { :left(speaker.name) })}
    " {say(:counts_for_nothing)}"
  </p>
}

// Names the earlier talks that are off, if they're the only reason why the idea is flagged.
pub fn flag_reason(plan: Plan, week: Week, idea: Str) -> Text? {
  titles = briefing.off_explanations(plan, week, idea).filter_map(it => it.talk?.title)
  if titles.is_empty() { return none }
  say(:flagged(titles.size, locale.list(titles.map(title => "“{title}”"))))
}

table Say                           | text: Literal? {
  away_badge                        | `Off: speaker is away`
  left_badge                        | `Off: speaker has left`
  away(name: Text)                  | `This talk is off, since {name} is marked as away that week.`
  left(name: Text)                  | `This talk is off, since {name} is no longer a member.`
  counts_for_nothing                | `Later talks can’t count on what it explains or recaps.`
  flagged(count: Int, titles: Text) | `{titles} {count, plural, one {is} other {are}} off, and no other earlier talk explains it`
}

Say is translated
