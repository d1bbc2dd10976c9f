// Which weeks someone counts as having missed before they were let in.
import calls { Edit }
import test_tabs { css }
import time { Date }
import server/scenarios { wait }
import ./absences
import ./account
import ./helpers/accounts { id_of, joined, signed_in }
import ./helpers/dates { march }
import ./helpers/screens { open_talk }
import ./main { play }
import ./overview
import ./people
import ./roles { Role }
import ./sample_term { Term, sample_term }
import ./schedule

with scenarios, test_tabs

// What "Noetherian rings" says of Local ring, which is explained on Mar 18.
fn local_ring(term: Term) -> List<Text> {
  tab = open_talk(term.dani, term.noetherian_rings)
  shown = tab.texts(css("[data-idea='Local ring'] :is(.count, .who)"))
  tab.close()  // An open tab would go on asking for changes through the days that follow.
  shown
}

test "someone who waits to be let in misses those weeks, until they say otherwise" {
  play(() => {
    (term, zed) = (sample_term(), joined("zed"))
    wait(168h)  // It's the 22nd.
    term.olga.send(Server.people.set_role(id_of(term.olga, "zed"), :member))
    expect local_ring(term) == ["2 of 5 won’t have heard it", "Eze Medina and zed"]
    zed.send(Server.absences.set_away(march(18), false))
    expect local_ring(term) == ["1 of 5 won’t have heard it", "Eze Medina"]
  })
}

test "someone is there on the day that they're let in, and through a later wait" {
  play(() => {
    (term, _) = (sample_term(), joined("zed"))
    id = id_of(term.olga, "zed")
    wait(72h)  // It's the 18th.
    term.olga.send(Server.people.set_role(id, :member))
    expect local_ring(term) == ["1 of 5 won’t have heard it", "Eze Medina"]

    wait(120h)  // It's the 23rd.
    term.olga.send(Server.people.set_role(id, :waiting))
    wait(144h)  // It's the 29th.
    term.olga.send(Server.people.set_role(id, :member))
    missed = term.olga.send(Server.overview.plan()).weeks.filter(week => week.away.has(id))
    expect missed.map(week => week.date) == [march(4), march(11)]
  })
}

// What happens to someone's account, some days after the last thing did.
type Act = give(Role) | disable | enable | invite | rename
type Days = Int where 0 <= it <= 7
data Event { after: Days, act: Act }
type Events = List<Event> where it.size <= 6

test "the missed weeks are just those before the first let-in or invitation, whatever follows" (
  signs_up: Bool,
  events: Events,
) {
  play(() => {
    admin = signed_in("admin")
    admin.send(Server.schedule.add_weeks(march(4), 8))
    invitation = Server.people.invite("zed", "zed@example.com")
    var today = march(1), first_day: Date? = none, is_disabled = false
    if signs_up {
      _ = joined("zed")
    } else {
      admin.send(invitation)
      first_day = today
    }

    id = id_of(admin, "zed")
    return_for_good = [Event { after: 7, act: :enable }, Event { after: 0, act: :give(:member) }]
    for event in events + return_for_good {
      wait(24h * event.after)
      today = today.plus_days(event.after) else never
      organizer = signed_in("admin")  // A session doesn't last the whole term.
      match event.act {
        :give(role) => {
          organizer.send(Server.people.set_role(id, role))
          if role is not :waiting { first_day = first_day else today }
        }
        :disable | :enable => {
          is_disabled = event.act is :disable
          organizer.send(Server.people.set_disabled(id, is_disabled))
        }
        :invite => if not signs_up and not is_disabled { organizer.send(invitation) }
        :rename => if signs_up and not is_disabled {
          _ = signed_in("zed").send(Server.account.rename(Edit.of("zed", "zed")))
        }
      }

      plan = organizer.send(Server.overview.plan())
      if plan.members.any(member => member.id == id) {
        first = first_day else panic("a member has been let in")
        expect plan.weeks.all(week => week.away.has(id) == (week.date < first))
      }
    }
  })
}
