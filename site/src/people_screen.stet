// The organizer's list of accounts. For anyone else the query is refused.
import avatar { Avatar }
import messages
import widgets/toasts
import ../../src/people { Person }
import ./layout { Field, Shell }
import ./presses { Steady }

view PeopleScreen() at "/people" in Shell {
  live latest = await Server.people.list()

  <title>{say(:title)}</title>
  <main class="flow">
    <header><hgroup><h1>{say(:title)}</h1><p>{say(:lead)}</p></hgroup></header>
    <div class="with-aside">
      <div class="stack sections">
        <Steady latest={@latest}>
          view draw(everyone) {
            waiting = everyone.filter(is_waiting)
            if not waiting.is_empty() { <PeopleList title={say(:waiting)} people={waiting}/> }
            <PeopleList title={say(:members)} people={everyone.filter(it => not is_waiting(it))}/>
          }
        </Steady>
      </div>
      <InviteForm/>
    </div>
  </main>
}

fn is_waiting(person: Person) -> Bool { person.role is :waiting and not person.is_disabled }

view PeopleList(title: Str, people: List<Person>) {
  <section>
    <h2>{title}</h2>
    <ul class="list">
      for person in people {
        <li tabindex="-1">
          <Avatar name={person.name}/>
          <div>{person.name}<small>{person.email}</small></div>
          if person.role is :organizer { <span class="badge primary">{say(:organizer)}</span> }
          if person.is_invited { <span class="badge">{say(:invited)}</span> }
          if person.is_disabled { <span class="badge warning">{say(:disabled)}</span> }
          if person.may_change { <span class="row"><PersonButtons person={person}/></span> }
        </li>
      }
    </ul>
  </section>
}

view PersonButtons(person: Person) {
  if not person.is_disabled {
    match person.role {
      :waiting => <PersonButton
        person={person}
        label={say(:let_in)}
        on.click={await Server.people.set_role(person.id, :member)}
      />
      :member => <PersonButton
        person={person}
        label={say(:promote)}
        on.click={await Server.people.set_role(person.id, :organizer)}
      />
      :organizer => <PersonButton
        person={person}
        label={say(:demote)}
        on.click={await Server.people.set_role(person.id, :member)}
      />
    }
  }
  if person.is_invited {
    <PersonButton
      person={person}
      label={say(:withdraw)}
      on.click={await Server.people.withdraw(person.id)}
    />
  } else {
    <PersonButton
      person={person}
      label={say(if person.is_disabled { :enable } else { :disable })}
      on.click={await Server.people.set_disabled(person.id, not person.is_disabled)}
    />
  }
}

view PersonButton(person: Person, label: Str, ...button) {
  <button class="small" aria-label="{label}: {person.email}" ...>{label}</button>
}

view InviteForm() {
  <form
    class="card"
    on.submit={
      await Server.people.invite(form)
      form.reset()
      toasts.show(say(:invitation_sent), kind: :success)
    }
  >
    <h2>{say(:invite_someone)}</h2>
    <p class="muted">{say(:invite_hint)}</p>
    <Field label={say(:their_name)} name="name" required autocomplete="off"/>
    <Field label={say(:their_email)} name="email" type="email" required autocomplete="off"/>
    <footer><button class="primary">{say(:invite)}</button></footer>
  </form>
}

table Say         | text: Literal? {
  title           | `People`
  lead            | `Every member counts as a listener. Disable someone who has left, and they stop counting.`
  waiting         | `Waiting to be let in`
  members         | `Members`
  organizer       | `Organizer`
  invited         | `Invited`
  disabled        | `Disabled`
  let_in          | `Let in`
  promote         | `Make organizer`
  demote          | `Make member`
  withdraw        | `Withdraw`
  enable          | `Enable`
  disable         | `Disable`
  invite_someone  | `Invite someone`
  invite_hint     | `They get a link by email. You can also share this site’s address, and let people in as they join.`
  their_name      | `Their name`
  their_email     | `Their email`
  invite          | `Invite`
  invitation_sent | `The invitation is on its way.`
}

Say is translated
