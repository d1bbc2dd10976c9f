// What the server saves, and the rules that it follows. Rows are held in memory, and each change is
// synced to a log on disk before the reply is sent.
import time { Date }
import server/members
import server/private_rows { Private }
import server/saved_state
import server/store
import ../share/about { Line }
import ../share/idea_names
import ../share/minutes { Length, Minutes, usual_length, usual_minutes }
import ../share/outline { IdeaList, IdeaName, Summary, Title }
import ./roles { Role }

// A form shows the message that follows each `where`.
pub type UserName = Text
  where not it.is_blank() and it.char_count() <= 100, "Enter a name of up to 100 characters."

pub data Seminar { name: Line = "", meets: Line = "" }

// `joined` is the day that their account was made, and `let_in` the day that they were first let in
// or invited. The first organizer lacks that, as do those who came before it was recorded.
pub data Person { name: UserName, joined: Date, let_in: Date? = none }

// A member missed the weeks before this day, unless they spoke then or say otherwise.
pub fn Person.first_day(self) -> Date { @let_in else @joined }

pub data Talk {
  speaker_id: Text,
  title: Title,
  summary: Summary = "",
  explains: IdeaList = [],
  assumes: IdeaList = [],
  recaps: IdeaList = [],
  minutes: Minutes = usual_minutes,  // for recaps
  preferences: Preferences = [],
}

// What a speaker has said about recapping an idea in one talk, whether or not that lists it.
pub data Preference { idea: IdeaName, length: Length, is_ruled_out: Bool }
pub type Preferences = List<Preference> where it.size <= 100

// These two compare names by key, since what's saved is spelled as it was typed each time. The
// plan's Talk in share/plan.stet has one spelling for each idea, and so compares them exactly.
pub fn Talk.length_of(self, idea: Str) -> Length {
  key = idea_names.key(idea)
  @preferences.first_where(it => idea_names.key(it.idea) == key)?.length else usual_length
}

pub fn Talk.rules_out(self, idea: Str) -> Bool {
  key = idea_names.key(idea)
  @preferences.any(it => idea_names.key(it.idea) == key and it.is_ruled_out)
}

pub fn Talk.minutes_for(self, recaps: [Text]) -> Int {
  idea_names.each_once(recaps).sum(idea => Int(@length_of(idea)))
}

// The rules use this and the mutations don't, so that one slip can't fool both.
fn Talk.explains_none_of(self, ideas: [Text]) -> Bool {
  explained = @explains.map(idea_names.key)
  ideas.all(idea => not explained.has(idea_names.key(idea)))
}

pub data Week { talk_id: Text? = none }
pub data WeekIndexes { talk: store.Index<Text> }

pub WeekIndexes is store.Indexes<Date, Week> {
  fn add_keys(edit self, _date: Date, week: Week) {
    if week.talk_id is some(id) { @talk.add_unique(id) }  // A talk has at most one week.
  }
}

// What a member has said about each date. A date that they've said nothing about isn't here.
pub data Attendance { is_away: Map<Date, Bool> = Map() }

pub type State {
  pub seminar: Seminar = Seminar {},
  pub people: store.Table<Text, Person> = store.Table(),  // by user id
  pub talks: store.Table<Text, Talk> = store.Table(),     // by id
  pub weeks: store.Table<Date, Week, store.InMemory, WeekIndexes> = store.Table(),

  // By user id. These say when someone is out of town, so only access.stet can look inside them.
  pub attendance: store.Table<Text, Private<Attendance>> = store.Table(),
}

pub State is store.Tables

pub fn State.has_week(self, talk_id: Str) -> Bool {
  claim result == any date: Date { @weeks.row(date)?.talk_id == talk_id }

  @weeks.count_by(it => it.talk, talk_id) > 0
}

// Every member is sent every talk, and only its speaker can delete one. So with no limit, one
// member could make the plan too large for anyone to open.
pub const max_waiting_talks = 100

pub fn State.waiting_talks_of(self, speaker_id: Str) -> Int {
  @talks.all().to_list().count(((id, talk)) => talk.speaker_id == speaker_id and not @has_week(id))
}

pub const database = saved_state.Database<State>.new()

// Users sign in with an email address that they've shown is theirs. Their session is in a cookie.
pub const store_options: saved_state.Options = saved_state.Options {
  members: members.Options {
    token_transport: :cookie,
    names: :confirmed_emails,
    // This lets one organizer remove another who has left.
    top_role: Role.organizer.rank(),
  },
}

pub State is saved_state.Stored {
  keeps_members = true
  keeps_jobs = true
  staff_role = Role.organizer.rank()  // The lowest rank for an export that takes `Staff`.

  // This runs after every change, whichever mutation, job or sign-up made it. If a rule is broken,
  // nothing is saved. state.tests breaks each one on purpose.
  fn rules(before: State, after: State, edit tx: saved_state.Tx) {
    State { seminar, people, talks, weeks, attendance } = after

    is_member = tx.role >= Role.member.rank()
    is_organizer = tx.role >= Role.organizer.rank()

    only_own_name =
      people.all_changes(before.people, (id, _, _) => id == tx.user_id or is_organizer)
    kept_names = tx.keeps_rule("only an organizer can name someone else", only_own_name)
    proved require kept_names

    // This is only checked, since a proof doesn't know that a change begins with no new roles.
    no_new_roles = tx.members.new_roles().is_empty()
    tx.guard_rule("only an organizer lets people in", is_organizer or no_new_roles)

    only_members = is_member
      or (talks.all_changes(before.talks, (_, _, _) => false)
        and attendance.all_changes(before.attendance, (_, _, _) => false))
    kept_members = tx.keeps_rule("someone who is waiting changes nothing", only_members)
    proved require kept_members

    only_own_talks = talks.all_old_rows(before.talks, talk => talk.speaker_id == tx.user_id)
      and talks.all_new_values(before.talks, talk => talk.speaker_id, id => id == tx.user_id)
    kept_talks = tx.keeps_rule("only its speaker writes, changes or deletes a talk", only_own_talks)
    proved require kept_talks

    // Only a new talk is refused, so the organizer can always take one off the calendar.
    few_waiting = talks.all_changes(before.talks, (_, was, _) => {
      was is not none or after.waiting_talks_of(tx.user_id) <= max_waiting_talks
    })

    kept_few_waiting =
      tx.keeps_rule("nobody adds a talk while too many of theirs wait", few_waiting)
    proved require kept_few_waiting

    // These aren't invariants, since a later Stet may fold more letters, and so join two names that
    // an older talk kept apart. That mustn't stop the server from starting.
    not_assumed = talks.all_changes(before.talks, (_, was, now) => {
      talk = now else return true
      talk.explains_none_of(talk.assumes)
        or (was is some(earlier) and not earlier.explains_none_of(earlier.assumes))
    })

    kept_not_assumed = tx.keeps_rule("a talk doesn't both explain and assume an idea", not_assumed)
    proved require kept_not_assumed

    not_recapped = talks.all_changes(before.talks, (_, was, now) => {
      talk = now else return true
      talk.explains_none_of(talk.recaps)
        or (was is some(earlier) and not earlier.explains_none_of(earlier.recaps))
    })

    kept_not_recapped = tx.keeps_rule("a talk doesn't both explain and recap an idea", not_recapped)
    proved require kept_not_recapped

    only_own_absences = attendance.all_changes(before.attendance, (id, _, _) => id == tx.user_id)
      and attendance.all_new_values(before.attendance, row => row.owner, id => id == tx.user_id)
    kept_absences = tx.keeps_rule("only a member says whether they're away", only_own_absences)
    proved require kept_absences

    // These days decide which weeks they missed, so moving one would set their absences for them.
    same_first_day = people.all_changes(before.people, (_, was, now) => {
      was is none or now is none or was?.joined == now?.joined
    })

    kept_first_day = tx.keeps_rule("the day that someone joined never changes", same_first_day)
    proved require kept_first_day

    let_in_once = people.all_changes(before.people, (_, was, now) => {
      now is none or now?.let_in == was?.let_in or (was?.let_in is none and is_organizer)
    })

    kept_let_in =
      tx.keeps_rule("the day that someone was let in is set once, by an organizer", let_in_once)
    proved require kept_let_in

    only_organizers = is_organizer or weeks.all_changes(before.weeks, (_, _, _) => false)
    kept_weeks = tx.keeps_rule("only an organizer sets the weeks and the order", only_organizers)
    proved require kept_weeks

    // An organizer is a member too, so the rules above would let them lose a talk of their own.
    weeks_change_alone = weeks.all_changes(before.weeks, (_, _, _) => false)
      or (talks.all_changes(before.talks, (_, _, _) => false)
        and attendance.all_changes(before.attendance, (_, _, _) => false))
    kept_alone =
      tx.keeps_rule("a change to the weeks changes no talk and no absence", weeks_change_alone)
    proved require kept_alone

    kept_seminar = tx.keeps_rule(
      "only an organizer names the seminar",
      is_organizer or seminar == before.seminar,
    )
    proved require kept_seminar
  }

  // A release also tests these on the rows that it starts with.
  fn invariants(before: State, after: State, edit checks: saved_state.Checks) {
    State { talks, weeks, .. } = after

    talk_exists = weeks.all_new_values(
      before.weeks,
      week => week.talk_id,
      talk_id => { talks.has(talk_id else return true) },
    )
    kept_talk_exists = checks.keeps_rule("a week's talk exists", talk_exists)
    proved require kept_talk_exists

    no_week_left =
      talks.all_changes(before.talks, (id, _, _) => talks.has(id) or not after.has_week(id))
    kept_no_week_left = checks.keeps_rule("a talk that has a week isn't deleted", no_week_left)
    proved require kept_no_week_left
  }
}
