// The screens where a speaker proposes a talk, and where they edit or delete one.
import calls
import drafts
import editing { Draft }
import messages
import router
import widgets/dialog
import ../../share/outline { Outline }
import ../../share/plan { Plan }
import ../../src/overview
import ../../src/talks
import ./idea_picker { IdeaPicker }
import ./layout { Field, Shell }

// A talk's form is busy while it's being saved, and then until the talk's page takes its place.
helper saving(is_pending: Bool) {
  var is_saved = false
  pub live is_busy = is_pending or (@is_saved and router.url != router.shown_url())

  pub fn finish(id: Str) {
    @is_saved = true
    router.push("/talks/{id}")
  }
}

view NewTalkScreen() at "/propose" in Shell {
  live plan = await Server.overview.plan()
  var draft = Draft<Outline>.blank()
  live save = saving(not Server.talks.propose.pending.is_empty())

  <title>{say(:propose)}</title>
  <main class="flow narrow">
    <hgroup><h1>{say(:propose)}</h1><p>{say(:propose_hint)}</p></hgroup>
    <form
      class="card"
      edits={edit @draft}
      key={1}
      on.submit={
        id = await Server.talks.propose(form)
        @save.finish(id)
      }
    >
      <OutlineFields plan={@plan} draft={edit @draft} is_busy={@save.is_busy}/>
      <drafts.Autosave name="outline"/>
      <footer>
        <button
          type="button"
          on.click={
            form.reset()
            router.push("/")
          }
        >
          {say(:cancel)}
        </button>
        <button class="primary">{say(:send)}</button>
      </footer>
    </form>
  </main>
}

view EditTalkScreen(id: Text) at "/talks/{id}/edit" in Shell {
  live plan = await Server.overview.plan()
  live saved = await Server.talks.outline_of(id)
  live decision = calls.deciding_on(@saved)
  var draft = Draft.of(@saved)
  live save = saving(Server.talks.revise.pending_for(id) is not none)

  fn delete() {
    if await dialog.confirm(
      say(:delete_question(@saved.title)),
      accept: say(:delete),
      is_destructive: true,
    ) {
      await Server.talks.delete(id, @decision.seen)
      router.push("/")
    }
  }

  <title>{say(:edit_talk)}</title>
  <main class="flow narrow">
    <h1>{say(:edit_talk)}</h1>
    <form
      class="card"
      edits={edit @draft}
      key={id}
      on.submit={
        await Server.talks.revise(id, form)
        @save.finish(id)
      }
    >
      <OutlineFields plan={@plan} draft={edit @draft} is_busy={@save.is_busy}/>
      <drafts.Autosave name="outline"/>
      <footer>
        <button
          type="button"
          on.click={
            form.reset()
            router.push("/talks/{id}")
          }
        >
          {say(:cancel)}
        </button>
        <button class="primary">{say(:save)}</button>
      </footer>
    </form>
    if @plan.week_of(id) is none {
      <div><button class="ghost danger" on.click={await delete()}>{say(:delete_talk)}</button></div>
    } else {
      <p class="muted">{say(:cannot_delete)}</p>
    }
  </main>
}

view OutlineFields(plan: Plan, edit draft: Draft<Outline>, is_busy: Bool) {
  <Field label={say(:title)} value={edit @draft.title} required autocomplete="off"/>
  <IdeaPicker
    label={say(:explains)}
    hint={say(:explains_hint)}
    plan={plan}
    ideas={edit @draft.explains}
    is_busy={is_busy}
  />
  <IdeaPicker
    label={say(:assumes)}
    hint={say(:assumes_hint)}
    plan={plan}
    ideas={edit @draft.assumes}
    is_busy={is_busy}
  />
  <div>
    <label>{say(:summary)} <textarea rows="4" value={edit @draft.summary}></textarea></label>
  </div>
}

table Say                      | text: Literal? {
  propose                      | `Propose a talk`
  propose_hint                 | `The organizer will give it a week. You can keep editing it afterward.`
  edit_talk                    | `Edit your talk`
  title                        | `Title`
  explains                     | `Ideas it explains`
  explains_hint                | `Press Enter or type a comma after each. A comma or a semicolon is part of the name if it’s inside brackets, as in Tor(M, N), or double quotes.`
  assumes                      | `Ideas it assumes`
  assumes_hint                 | `Pick the names that other speakers use, so that the plan can match them up.`
  summary                      | `Summary and references`
  send                         | `Propose`
  save                         | `Save`
  cancel                       | `Cancel`
  delete_talk                  | `Delete this talk`
  delete_question(title: Text) | `Delete “{title}”?`
  delete                       | `Delete`
  cannot_delete                | `To delete this talk, first ask the organizer to take it off the calendar.`
}

Say is translated
