// The first screen, which lists the talks.
import ../../src/overview
import ./layout { Shell }

view PlanScreen() at "/" in Shell {
  live plan = await Server.overview.plan()

  <ul class="list">
    for talk in @plan.unscheduled {
      <li>"{talk.title} ({talk.speaker.name})"</li>
    }
  </ul>
}
