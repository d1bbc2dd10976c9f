// Plays made-up terms on the real server and on a plain model of NOTES.md. After every step, the
// two have to agree on whether it was allowed, and on the whole plan.
import calls { Edit, Seen }
import server/scenarios { TestClient, kill, start, wait }
import ../share/briefing
import ../share/minutes { Length, Minutes }
import ../share/ordering
import ../share/outline { IdeaList, IdeaName, Outline }
import ../share/plan { Slot }
import ../share/suggestions
import ./helpers/accounts { id_of, invited, joined, signed_in }
import ./helpers/dates { march }
import ./main { play }
import ./people
import ./recap_time
import ./schedule
import ./talks

// Admin organizes. Cy's account is made at once, and waits until the second week to be let in.
type Who = admin | ann | bo | cy
type Pick = Int where 0 <= it < 4

table Idea | spellings: [IdeaName] {
  ring     | ["ring", "RING", " Ring", "ríng"]
  module   | ["free module", "Free  Módule", "freemodule", "free\u{a0}module"]
  ideal    | ["ideal", "Ideal", "idéal", "ideal "]
}

data Typed { idea: Idea, spelling: Pick }
type TypedList = List<Typed> where it.size <= 3

// Talks and weeks are picked by number.
type Action =
  | propose(explains: TypedList, assumes: TypedList)
  | revise(talk: Pick, explains: TypedList, assumes: TypedList)
  | set_recap(talk: Pick, idea: Typed, is_recapped: Bool)
  | set_minutes(talk: Pick, minutes: Minutes)
  | set_length(talk: Pick, idea: Typed, length: Length)
  | set_ruled_out(talk: Pick, idea: Typed, is_ruled_out: Bool)
  | take_suggestion(talk: Pick, shown: TypedList)
  | delete(talk: Pick)
  | set_away(who: Who, week: Pick, is_away: Bool)
  | add_weeks(first: Pick)
  | remove_week(week: Pick)
  | change_date(week: Pick, to: Pick)
  | arrange(talks: [Pick?; 4])
  | correct(week: Pick, talk: Pick?)
  | let_cy_in(is_in: Bool)
  | crash

// With no `sender`, it's sent by someone who has the right to.
data Step { action: Action, sender: Who? }
type Steps = List<Step> where it.size <= 12

data ModelTalk {
  id: Text,
  speaker: Who,
  explains: List<Idea>,
  assumes: List<Idea>,
  recaps: List<Idea> = [],
  minutes: Int = 10,
  lengths: List<Int> = [5, 5, 5],  // These two are in the order of Idea.all.
  is_ruled_out: List<Bool> = [false, false, false],
}

data Model {
  today: Int = 1,  // Each date is a day in March.
  members: List<Who> = [:admin, :ann, :bo],
  talks: List<ModelTalk> = [],
  weeks: Map<Int, Text?> = Map(),
  answers: Map<(Who, Int), Bool> = Map(),
}

fn day_of(week: Pick) -> Int { 4 + 7 * week }
fn Model.days(self) -> List<Int> { @weeks.keys().sorted() }
fn Model.coming(self) -> List<Int> { @days().filter(day => day >= @today) }
fn Model.id(self, talk: Pick) -> Text { @talks.get(talk)?.id else "gone" }
fn Model.has_week(self, id: Str) -> Bool { @weeks.any((_, other) => other == id) }

fn Model.slot(self, day: Int) -> Slot {
  Slot { date: march(day), talk_id: @weeks.get(day) else none }
}

fn Model.is_away(self, who: Who, day: Int) -> Bool {
  speaks = @talks.any(talk => talk.speaker == who and @slot(day).talk_id == talk.id)
  @answers.get((who, day)) else (who is :cy and day < 8 and not speaks)
}

// The talk that it changes, if it's for that talk's speaker to send.
fn Action.talk(self) -> Pick? {
  match self {
    :revise(at, _, _) | :set_recap(at, _, _) | :take_suggestion(at, _) | :delete(at) => at
    :set_minutes(at, _) | :set_length(at, _, _) | :set_ruled_out(at, _, _) => at
    else => none
  }
}

fn Model.rightful(self, action: Action) -> Who {
  if action.talk() is some(at) { return @talks.get(at)?.speaker else :ann }
  match action {
    :set_away(who, _, _) => who
    :propose(_, _) => :bo
    else => :admin
  }
}

fn ideas(typed: [Typed]) -> List<Idea> { Map.of(typed, it => (it.idea, true)).keys() }

// Gives the model after the action, or none if it should be refused.
fn Model.after(take self, who: Who, action: Action, new_id: Str) -> Model? {
  is_organizers = action is :add_weeks(_) | :remove_week(_) | :change_date(_, _)
    or action is :arrange(_) | :correct(_, _) | :let_cy_in(_)
  if not @members.has(who) or (is_organizers and who is not :admin) { return none }
  if action.talk() is some(at) and @talks.get(at)?.speaker != who { return none }

  match action {
    :propose(explains, assumes) => @talks.push(ModelTalk {
      id: new_id,
      speaker: who,
      explains: ideas(explains),
      assumes: ideas(assumes),
    })
    :revise(at, explains, assumes) => {
      @talks[at].explains = ideas(explains)
      @talks[at].assumes = ideas(assumes)
      @talks[at].recaps.retain(idea => not ideas(explains).has(idea))
    }
    :set_recap(at, typed, is_recapped) => {
      @talks[at].recaps.retain(idea => idea != typed.idea)
      if is_recapped { @talks[at].recaps.push(typed.idea) }
    }
    :set_minutes(at, count) => @talks[at].minutes = count
    :set_length(at, typed, length) => @talks[at].lengths[Int(typed.idea)] = length
    :set_ruled_out(at, typed, is_out) => @talks[at].is_ruled_out[Int(typed.idea)] = is_out
    :take_suggestion(at, shown) => {
      edit talk = @talks[at]
      talk.recaps += ideas(shown).filter(idea => not talk.recaps.has(idea))
      if ideas(shown).any(idea => talk.is_ruled_out[Int(idea)])
          or talk.recaps.sum(idea => talk.lengths[Int(idea)]) > talk.minutes {
        return none
      }
    }
    :delete(at) => { _ = @talks.remove(at) }
    :set_away(_, week, is_away) => {
      _ = try @weeks.get(day_of(week))
      @answers[(who, day_of(week))] = is_away
    }
    :add_weeks(first) => { _ = @weeks.get_or_insert(day_of(first), none) }
    :remove_week(week) => { _ = try @weeks.swap_remove(day_of(week)) }
    :change_date(week, to) => {
      talk_id = try @weeks.swap_remove(day_of(week))
      if min(day_of(week), day_of(to)) < @today or @weeks.has(day_of(to)) { return none }
      @weeks[day_of(to)] = talk_id
    }
    :arrange(picks) => {
      for i, day in @coming() { @weeks[day] = picks[i].map(talk => @id(talk)) }
    }
    :correct(week, talk) => {
      if not @weeks.has(day_of(week)) or day_of(week) >= @today { return none }
      @weeks[day_of(week)] = talk.map(at => @id(at))
    }
    :let_cy_in(is_in) => @members = [Who.admin, :ann, :bo, :cy].filter(it => is_in or it is not :cy)
    :crash => {}
  }

  placed = @weeks.values().filter_map(id => id)
  is_sound = placed.all(id => placed.count(it => it == id) == 1 and @talks.any(it => it.id == id))
    and @talks.all(talk => not (talk.assumes + talk.recaps).any(idea => talk.explains.has(idea)))
  if is_sound { self } else { none }
}

fn outline(explains: [Typed], assumes: [Typed]) -> Outline {
  Outline { title: "Talk", explains: spelled(explains), assumes: spelled(assumes) }
}

fn spelled(typed: [Typed]) -> IdeaList {
  IdeaList.of(typed.map(it => copy it.idea.spellings[it.spelling]))
    else panic("there are at most 3")
}

// Returns a new talk's id, or else "".
fn send(client: TestClient, model: Model, action: Action, cy_id: Text) -> Text {
  match action {
    :propose(explains, assumes) =>
      return client.send(Server.talks.propose(outline(explains, assumes)))
    :revise(at, explains, assumes) => {
      was = client.send(Server.talks.outline_of(model.id(at)))
      _ = client.send(Server.talks.revise(model.id(at), Edit.of(was, outline(explains, assumes))))
    }
    :set_recap(at, it, is_recapped) =>
      client.send(Server.talks.set_recap(model.id(at), it.idea.spellings[it.spelling], is_recapped))
    :set_minutes(at, count) => client.send(Server.recap_time.set_minutes(model.id(at), count))
    :set_length(at, it, length) => client.send(
      Server.recap_time.set_length(model.id(at), it.idea.spellings[it.spelling], length)
    )
    :set_ruled_out(at, it, is_out) => client.send(
      Server.recap_time.set_ruled_out(model.id(at), it.idea.spellings[it.spelling], is_out)
    )
    :take_suggestion(at, shown) =>
      client.send(Server.recap_time.take_suggestion(model.id(at), spelled(shown)))
    :delete(at) => {
      was = client.send(Server.talks.outline_of(model.id(at)))
      client.send(Server.talks.delete(model.id(at), Seen.of(was)))
    }
    :set_away(_, week, is_away) =>
      client.send(Server.absences.set_away(march(day_of(week)), is_away))
    :add_weeks(first) => client.send(Server.schedule.add_weeks(march(day_of(first)), 1))
    :remove_week(week) =>
      client.send(Server.schedule.remove_week(Seen.of(model.slot(day_of(week)))))
    :change_date(week, to) =>
      client.send(Server.schedule.change_date(Seen.of(model.slot(day_of(week))), march(day_of(to))))
    :arrange(picks) => {
      seen = model.coming().map(day => model.slot(day))
      order = picks[..seen.size].map(pick => pick.map(talk => model.id(talk)))
      previewed = ordering.preview(client.send(Server.overview.plan()), order)
      slots = List.filled_by(seen.size, i => Slot { ..seen[i], talk_id: order[i] })
      client.send(Server.schedule.arrange(Seen.of(seen), slots))
      expect client.send(Server.overview.plan()) == previewed
    }
    :correct(week, talk) => client.send(
      Server.schedule.correct(Seen.of(model.slot(day_of(week))), talk.map(at => model.id(at)))
    )
    :let_cy_in(is_in) =>
      client.send(Server.people.set_role(cy_id, if is_in { :member } else { :waiting }))
    :crash => {
      kill()
      start([])
      _ = client.send(Server.overview.plan())
    }
  }

  ""
}

fn who_is(member: Member) -> Who { Who.from_name(member.name) else :admin }

fn ideas_named(names: [Text]) -> List<Idea> {
  names.map(
    name => Idea.all.first_where(
      it => it.spellings.any(way => way.trim().replace("  ", " ").replace("\u{a0}", " ") == name)
    ) else panic("nobody typed that")
  )
}

// Goes through the term once, and keeps a notebook for each member.
fn expect_same(plan: Plan, model: Model) {
  expect plan.members.map(who_is).sorted_by(it => Int(it)) == model.members
  expect plan.weeks.map(week => week.slot()) == model.days().map(day => model.slot(day))
  expect plan.unscheduled.map(it => it.id)
    == model.talks.map(it => it.id).filter(id => not model.has_week(id))
  known = plan.ideas() + plan.talks().flat_map(talk => talk.preferences.map(it => it.idea))
  names = Idea.all.map(idea => known.first_where(name => ideas_named([name]) == [idea]) else "")
  for talk in plan.talks() {
    expect model.talks.has(ModelTalk {
      id: talk.id,
      speaker: who_is(talk.speaker),
      explains: ideas_named(talk.explains),
      assumes: ideas_named(talk.assumes),
      recaps: ideas_named(talk.recaps),
      minutes: talk.minutes,
      lengths: names.map(name => Int(talk.length_of(name))),
      is_ruled_out: names.map(name => talk.rules_out(name)),
    })
  }

  var notebooks = Set<(Who, Idea)>(), explained = Set<Idea>(), gaps = 0
  for week in plan.weeks {
    day = week.date.day
    present = model.members.filter(who => not model.is_away(who, day))
    expect plan.members.all(it => week.away.has(it.id) != present.has(who_is(it)))
    talk = model.talks.first_where(it => it.id == week.talk?.id) else continue
    is_off = model.answers.get((talk.speaker, day)) == true
      or (day >= model.today and not model.members.has(talk.speaker))
    expect plan.is_off(week) == is_off

    needs = briefing.needs(plan, week)
    for i, idea in talk.assumes {
      lost = present.filter(who => who != talk.speaker and not notebooks.has((who, idea)))
      expect needs[i].unheard.map(who_is).sorted_by(it => Int(it)) == lost
      expect needs[i].is_explained == explained.has(idea)
      if day >= model.today and not talk.recaps.has(idea) { gaps += lost.size }
    }

    if is_off { continue }
    for idea in talk.explains { _ = explained.add(idea) }
    for who in present {
      for idea in talk.explains + talk.recaps { _ = notebooks.add((who, idea)) }
    }
  }

  expect briefing.coming_gaps(plan) == gaps
  expect suggestions.suggest(plan) == suggestions.suggest_by_trial(plan)
}

fn take_steps(edit model: Model, clients: [TestClient], cy_id: Text, steps: [Step]) {
  for step in steps {
    who = step.sender else model.rightful(step.action)
    reply: Text? = some(send(clients[Int(who)], model, step.action, cy_id)) catch e {
      expect e.kind is :invalid | :forbidden | :not_found
      none
    }

    next = model.after(who, step.action, reply else "")
    expect (reply is none) == (next is none)
    if next is some(changed) { model = changed }
    expect_same(clients[0].send(Server.overview.plan()), model)
  }
}

fn by(sender: Who, action: Action) -> Step { Step { action, sender } }
fn one(idea: Idea, spelling: Pick) -> TypedList { [Typed { idea, spelling }] }

test "the server agrees with a plain model of the seminar" (steps: Steps, later_steps: Steps)
    with scenarios {
  set_time_limit(2m)
  play(() => {
    var model = Model {}
    var clients: List<TestClient> = [signed_in("admin"), invited("ann").0, invited("bo").0]

    // Steps that are drawn for an empty seminar would mostly be refused.
    take_steps(edit model, clients, "", [
      by(:ann, :propose(one(:ring, 1), [])),
      by(:admin, :propose(one(:module, 1), one(:ring, 2))),
      by(:admin, :add_weeks(0)),
      by(:admin, :add_weeks(1)),
      by(:admin, :add_weeks(3)),
      by(:bo, :set_away(:bo, 0, true)),
    ])

    clients.push(joined("cy"))
    wait(168h)
    model.today = 8
    cy_id = id_of(clients[0], "cy")
    take_steps(
      edit model,
      clients,
      cy_id,
      [
        by(:admin, :let_cy_in(true)),
        by(:cy, :propose([], one(:module, 2) + one(:ring, 3))),
        by(:admin, :correct(0, 2)),
        by(:admin, :correct(0, 0)),
        by(:admin, :arrange([1, 2, none, none])),
      ] + steps,
    )

    wait(168h)
    model.today = 15
    take_steps(edit model, clients, cy_id, later_steps)
  })
}

// The server drops repeats as it saves a talk, but two names can become one idea afterward.
test "an idea that a saved talk lists twice is counted once" {
  saved = state.Talk { speaker_id: "ann", title: "Groups", assumes: ["GL(n,k)", "GL(n, k)"] }
  week = Week { date: march(4), talk: spellings.unify([shown(State {}, "1", saved)])[0] }
  plan = Plan {
    today: march(1),
    my_id: "ann",
    is_organizer: false,
    members: [Member { id: "bo", name: "Bo" }],
    weeks: [week],
    unscheduled: [],
  }

  expect briefing.coming_gaps(plan) == 1
}
