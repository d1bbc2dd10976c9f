// What the seminar is called, and when and where it meets.
import calls { Edit }
import server/backend { User }
import ../share/about { About }
import ./access
import ./state { Seminar, State }

export mutation describe(user: User, edit db: State, change: Edit<About>) -> About {
  access.check_organizer(user)
  about = change.over(access.about(db, access.insider(user)))
  db.seminar = Seminar { name: about.name, meets: about.meets }
  about
}
