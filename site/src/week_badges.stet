// What needs attention in a week's talk, at a glance.
import icons { Icon }
import messages
import ../../share/briefing
import ../../share/plan { Plan, Week }
import ./off_talks { OffBadge }

pub view WeekBadges(plan: Plan, week: Week) {
  live needs = briefing.needs(plan, week)
  live to_recap = @needs.count(need => need.is_explained and need.gaps() > 0)
  live unexplained = @needs.count(need => not need.is_explained)
  live recapped = week.talk?.recaps.size else 0

  <div class="chips">
    <OffBadge plan={plan} week={week}/>
    if @to_recap > 0 {
      <span class="badge warning">{say(:to_recap(@to_recap))}</span>
    }
    if @unexplained > 0 {
      <span class="badge danger"><Icon name={icons.flag}/>{say(:unexplained(@unexplained))}</span>
    }
    if @recapped > 0 {
      <span class="badge success">{say(:recapped(@recapped))}</span>
    }
    if @to_recap + @unexplained + @recapped == 0 { <span class="badge">{say(:all_heard)}</span> }
  </div>
}

table Say                 | text: Literal? {
  to_recap(count: Int)    | `{count, plural, one {# idea needs} other {# ideas need}} a recap`
  unexplained(count: Int) | `{count, plural, one {# idea} other {# ideas}} unexplained`
  recapped(count: Int)    | `{count, plural, one {# recap} other {# recaps}} included`
  all_heard               | `No recap needed`
}

Say is translated
