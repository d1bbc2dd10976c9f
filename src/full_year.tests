// A seminar at its largest: 52 weeks, 25 members, and 80 talks that each explain 40 ideas and assume
// 40. It follows a pattern, so that each figure can be worked out without the app's code.
//
// Talk n is in week n. It explains "Idea n.k" for each k, and assumes the kth idea of the talk
// that's k + 1 weeks earlier. Before week 0 there's no such talk, so those are unexplained, as are
// those from a week whose speaker is away.
import test_tabs { css }
import server/scenarios { TestClient, kill, start }
import ../share/briefing
import ../share/catch_up
import ../share/minutes { Length, Minutes }
import ../share/outline { IdeaList, IdeaName, Outline, Title }
import ../share/suggestions
import ./absences
import ./helpers/accounts { invited, signed_in }
import ./helpers/dates { arrange_as, march }
import ./main { play }
import ./overview
import ./recap_time
import ./schedule
import ./talks

const weeks = 52
const members = 25  // Member 0 is the organizer.
const talk_count = 80
const ideas = 40

fn speaker_of(talk: Int) -> Int { talk % members }
fn source_of(talk: Int, idea: Int) -> Int { talk - 1 - idea }
fn is_away(member: Int, week: Int) -> Bool { (week + member) % (3 + member % 7) == 0 }

fn is_explained(week: Int, idea: Int) -> Bool {
  source = source_of(week, idea)
  source >= 0 and not is_away(speaker_of(source), source)
}

fn is_lost(member: Int, week: Int, idea: Int) -> Bool {
  member != speaker_of(week)
    and not is_away(member, week)
    and (not is_explained(week, idea) or is_away(member, source_of(week, idea)))
}

fn lost_count(week: Int, idea: Int) -> Int {
  List.filled_by(members, it => is_lost(it, week, idea)).count(it => it)
}

fn gap_count(week: Int) -> Int { List.filled_by(ideas, idea => lost_count(week, idea)).sum() }

fn idea_list(name: fn(Int) -> Text) -> IdeaList {
  IdeaList.of(List.filled_by(ideas, k => IdeaName.of(name(k)) else never)) else never
}

data Year { clients: List<TestClient>, talk_ids: List<Text> }

fn full_year() -> Year {
  // Each invitation signs the organizer in again, which ends their oldest sessions.
  others = List.filled_by(members - 1, n => invited("member{n + 1}").0)
  clients = [signed_in("admin")] + others
  talk_ids = List.filled_by(
    talk_count,
    n => clients[speaker_of(n)].send(Server.talks.propose(Outline {
      title: Title.of("Talk {n}") else never,
      explains: idea_list(k => "Idea {n}.{k}"),
      assumes: idea_list(k => "IDEA {source_of(n, k)}.{k}"),
    })),
  )

  clients[0].send(Server.schedule.add_weeks(march(4), weeks))
  arrange_as(clients[0], talk_ids[..weeks].map(id => some(copy id)))
  for member, client in clients {
    for week in 0..weeks {
      date = march(4).plus_days(7 * week) else never
      if is_away(member, week) { client.send(Server.absences.set_away(date, true)) }
    }
  }

  Year { clients, talk_ids }
}

test "every figure of a full year is right, after a restart too" with scenarios {
  set_time_limit(5m)
  play(() => {
    year = full_year()
    kill()
    start([])
    plan = year.clients[1].send(Server.overview.plan())
    expect plan.members.size == members and plan.weeks.size == weeks
    expect plan.talks().map(talk => talk.id) == year.talk_ids
    for n, week in plan.weeks {
      (advice, assumed) = (briefing.brief(plan, week), List.filled_by(ideas, idea => idea))
      expect advice.ranked.map(it => it.unheard.size)
        == assumed
          .filter(it => is_explained(n, it))
          .map(it => lost_count(n, it))
          .sorted()
          .reversed()
      expect advice.unexplained.map(it => it.unheard.size)
        == assumed.filter(it => not is_explained(n, it)).map(it => lost_count(n, it))
    }

    // No two talks assume the same idea, so each gap is a reading of its own. So is each idea that
    // member 1 missed and assumes in a talk of their own.
    missed = List
      .filled_by(weeks * ideas, i => (i / ideas, i % ideas))
      .filter(
        ((week, idea)) => is_explained(week, idea)
          and not is_away(1, week)
          and is_away(1, source_of(week, idea))
      )
    expect catch_up.readings(plan, plan.my_id).map(it => it.idea)
      == missed.map(((week, idea)) => "Idea {source_of(week, idea)}.{idea}")
  })
}

test "a year's speakers take their suggestions in turn, and leave the promised gaps"
    with scenarios {
  set_time_limit(5m)
  play(() => {
    Year { clients, talk_ids } = full_year()
    for n in 0..weeks {
      (speaker, id) = (clients[speaker_of(n)], talk_ids[n])
      speaker.send(Server.recap_time.set_minutes(id, Minutes(30 - n % 7)))
      for k in 0..4 {
        speaker.send(
          Server.recap_time.set_length(id, "idea {source_of(n, k)}.{k}", Length(1 + (n + k) % 8))
        )
      }
    }

    first = suggestions.suggest(clients[0].send(Server.overview.plan()))
    promised = List.filled_by(weeks, gap_count).sum() - suggestions.gaps_closed(first)
    for suggestion in first {
      n = talk_ids.find(suggestion.week.talk?.id else never) else never
      shown = IdeaList.of(suggestion.ideas().filter_map(idea => IdeaName.of(idea))) else never
      expect shown.is_empty() == (n < 2)  // Talk 0 is off, so nothing is explained until talk 1.
      clients[speaker_of(n)].send(Server.recap_time.take_suggestion(talk_ids[n], shown))
    }

    plan = clients[0].send(Server.overview.plan())
    expect briefing.coming_gaps(plan) == promised
    expect suggestions.gaps_closed(suggestions.suggest(plan)) == 0
  })
}

test "the screens show a full year" with scenarios, test_tabs {
  set_time_limit(5m)
  play(() => {
    Year { clients, talk_ids } = full_year()
    tab = clients[0].open_tab("/")
    expect tab.count(css("#coming h3")) == weeks
      and tab.count(css("#unscheduled a")) == talk_count - weeks

    gaps = List.filled_by(weeks, gap_count).sum()
    closed = suggestions.gaps_closed(suggestions.suggest(clients[0].send(Server.overview.plan())))
    promise: Text = "{(gaps - closed).with_commas()} if all suggestions are taken"
    expect tab.texts(css(".outlook > *")) == ["{gaps.with_commas()} gaps now", promise]

    tab.visit("/talks/{talk_ids[25]}")

    // Of the 25 earlier talks, 0, 3, 8, 12, 21, 22 and 24 are off.
    expect tab.count(css("#ranked .need")) == 18 and tab.count(css("#unexplained .need")) == 22

    tab.visit("/attendance")
    expect tab.count(css("tbody input")) == weeks

    tab.visit("/order")
    expect tab.texts(css(".promised")) == [promise]
    expect tab.texts(css(".tally strong")) == ["{gaps.with_commas()} gaps in this order"]
    tab.click("Take “Talk 51” off the calendar")
    expect tab.texts(css(".tally strong"))
      == ["{(gaps - gap_count(51)).with_commas()} gaps in this order"]

    tab.visit("/ideas")
    expect tab.texts(css("tbody td:first-child, tbody th:first-child"))[0] == "IDEA -1.0"
  })
}
