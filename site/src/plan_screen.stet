// The first screen, which lists the talks.
import ../../src/overview
import ./layout { Layout }

view PlanScreen() at "/" in Layout {
  live plan = await Server.overview.plan()

  <button on.click={Server.sign_out("/")}>"Sign out"</button>
  <ul class="list">
    for talk in @plan.unscheduled {
      <li>"{talk.title} ({talk.speaker.name})"</li>
    }
  </ul>
}
