// What a visitor sees: what the app is for, beside the sign-in form.
import icons { Icon }
import messages
import ../../share/plan { Member }
import ./layout { LanguageLink }
import ./parts { Seats }
import ./sign_in { SignInForm }

pub view Welcome() {
  <main class="welcome">
    <div class="dark board pitch">
      <Icon name={icons.rotate_ccw}/>
      <h1>{say(:app_name)}</h1>
      <p>{say(:pitch)}</p>
      <ul aria-hidden="true">
        <Example idea={say(:first_example)} missed_by={5}/>
        <Example idea={say(:second_example)} missed_by={3}/>
        <Example idea={say(:third_example)} missed_by={1}/>
      </ul>
    </div>
    <div class="entrance"><SignInForm/><LanguageLink/></div>
  </main>
}

view Example(idea: Str, missed_by: Int) {
  live room = List.filled_by(8, seat => Member { id: "{seat}", name: "" })

  <li>{idea}<Seats listeners={@room} lost={@room[..missed_by]}/></li>
}

table Say        | text: Literal? {
  app_name       | `What Needs a Recap`
  pitch          | `Speakers list what their talks explain and assume. Everyone marks the weeks they’re away. Each speaker then sees what to go over again.`
  first_example  | `Prime ideal`
  second_example | `Exact sequence`
  third_example  | `Local ring`
}

Say is translated
