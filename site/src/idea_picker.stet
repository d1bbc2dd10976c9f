// A field for a list of ideas. It offers those that are in use, so that speakers share their names.
import editing { Draft }
import messages
import page
import text_search
import ../../share/idea_names
import ../../share/outline { IdeaList }
import ../../share/plan { Plan }
import ./idea_field { IdeaField }
import ./parts

const max_options = 30

pub view IdeaPicker(label: Str, hint: Str, plan: Plan, edit ideas: Draft<IdeaList>, is_busy: Bool) {
  var id = page.uuid()
  live chosen: List<Text> = @ideas.map(idea => idea.text())
  live known = plan.ideas()

  <div class="picker">
    <label for="ideas-{@id}">{label}</label>
    <IdeaField
      id="ideas-{@id}"
      ideas={edit @ideas}
      is_busy={is_busy}
      options_for={name => options_for(name, @known, @chosen)}
    >
      view row(option) {
        <span>{option}</span>
        if plan.first_to_explain(option) is some(week) {
          <small class="muted">" {say(:explained_on(parts.short_date(week.date)))}"</small>
        } else if not @known.has(option) {
          <small class="muted">" {say(:new_idea)}"</small>
        }
      }
    </IdeaField>
    if @ideas.value() is none {
      <small class="field-error" role="alert">{say(:too_much)}</small>
    }
    <small class="muted">{hint}</small>
  </div>
}

// What was typed comes first, since Enter takes the first option, and someone who types "ring"
// doesn't mean "local ring".
fn options_for(typed: Str, known: [Text], chosen: [Text]) -> List<Text> {
  if idea_names.is_among(typed, chosen) { return [] }
  exact = known.first_where(idea => idea_names.key(idea) == idea_names.key(typed)) else typed
  similar = known.filter(idea => text_search.contains(idea, typed))
  idea_names.distinct([exact] + similar[..min(similar.size, max_options)])
}

table Say                  | text: Literal? {
  new_idea                 | `new idea`
  explained_on(date: Text) | `explained on {date}`
  too_much                 | `That doesn’t fit. A list has up to 40 ideas, each of up to 80 characters.`
}

Say is translated
