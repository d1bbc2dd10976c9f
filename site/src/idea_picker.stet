// A field for a list of ideas. It offers those that are in use, so that speakers share their names.
import editing { Draft }
import messages
import page
import text_search
import widgets/combobox { MultiSelect, Option }
import ../../share/idea_names
import ../../share/outline { IdeaList }
import ../../share/plan { Plan }
import ./parts

const max_suggestions = 30

pub view IdeaPicker(label: Str, hint: Str, plan: Plan, edit ideas: Draft<IdeaList>) {
  var id = page.uuid()
  var typed = ""
  live chosen: List<Text> = @ideas.map(idea => idea.text())
  live known = plan.ideas()
  live offered = if idea_names.is_among(@typed, @chosen) { [] } else { suggestions(@known, @typed) }

  // What doesn't fit goes in the draft too, where it stops the form and can be corrected.
  fn choose(picked: [Option]) {
    @ideas.set([])
    for name in idea_names.distinct(picked.map(option => unquoted(option.value))) {
      editing.enter(edit @ideas.add(), name)
    }
  }

  <div class="picker">
    <label for="ideas-{@id}">{label}</label>
    <MultiSelect
      id="ideas-{@id}"
      allows_custom={true}
      no_options=""
      chosen={as_options(@chosen)}
      options={as_options(@offered)}
      on.search={@typed = value}
      on.change={choose(value)}
    >
      view row(option) {
        <span>{option.label}</span>
        if plan.first_to_explain(option.value) is some(week) {
          <small class="muted">" {say(:explained_on(parts.short_date(week.date)))}"</small>
        } else if not @known.has(option.value) {
          <small class="muted">" {say(:new_idea)}"</small>
        }
      }
    </MultiSelect>
    if @ideas.value() is none {
      <small class="field-error" role="alert">{say(:too_much)}</small>
    }
    <small class="muted">{hint}</small>
  </div>
}

// What was typed comes first, since Enter takes the first option, and someone who types "ring"
// doesn't mean "local ring".
fn suggestions(known: [Text], typed: Str) -> List<Text> {
  exact = known.first_where(idea => idea_names.key(idea) == idea_names.key(typed)) else typed
  similar = known.filter(idea => text_search.contains(idea, idea_names.tidy(typed)))
  idea_names.distinct([exact] + similar[..min(similar.size, max_suggestions)])
}

// The field keeps the quotes that protect a comma, as in "Tor(M, N)".
fn unquoted(name: Str) -> Text { name.strip_prefix("\"")?.strip_suffix("\"") else name }

fn as_options(ideas: [Text]) -> List<Option> {
  ideas.map(idea => Option { value: idea, label: idea })
}

table Say                  | text: Literal? {
  new_idea                 | `new idea`
  explained_on(date: Text) | `explained on {date}`
  too_much                 | `That doesn’t fit. A list has up to 40 ideas, each of up to 80 characters.`
}

Say is translated
