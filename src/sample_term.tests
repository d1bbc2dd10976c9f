// A term of commutative algebra, for the page's tests and for screenshots. Today is Monday,
// March 15, so two talks have been given.
//
//   Mar 4   Ana    Rings and ideals       away: Caro, Dani, Eze
//   Mar 11  Beto   Modules                away: Dani
//   Mar 18  Caro   Localization           away: Eze
//   Mar 25  Dani   Noetherian rings       away: Beto
//   Apr 1          (open)
//   Apr 8   Ana    The Nullstellensatz
//
// Eze's "Primary decomposition" has no week. Olga is the organizer, and is never away.
import calls { Edit }
import server/scenarios { TestClient, wait }
import ../share/about { About }
import ../share/outline { IdeaList, IdeaName, Outline, Title }
import ./absences
import ./account
import ./helpers/accounts { invited, signed_in }
import ./helpers/dates { arrange_as, march }
import ./schedule
import ./seminar
import ./talks

pub data Term {
  olga: TestClient,
  ana: TestClient,
  beto: TestClient,
  caro: TestClient,
  dani: TestClient,
  eze: TestClient,

  // The talks' ids.
  rings_and_ideals: Text,
  modules: Text,
  localization: Text,
  noetherian_rings: Text,
  nullstellensatz: Text,
  primary_decomposition: Text,
}

pub fn sample_term() -> Term {
  (ana, _) = invited("ana", name: "Ana Ferreyra")
  (beto, _) = invited("beto", name: "Beto Quiroga")
  (caro, _) = invited("caro", name: "Caro Ibáñez")
  (dani, _) = invited("dani", name: "Dani Rossi")
  (eze, _) = invited("eze", name: "Eze Medina")
  olga = signed_in("admin")
  _ = olga.send(Server.account.rename(Edit.of("Organizer", "Olga Villamayor")))

  rings_and_ideals = propose(ana, "Rings and ideals", "Ideal, Prime ideal, Quotient ring", "")
  modules = propose(beto, "Modules", "Module, Exact sequence", "ideal")
  localization = propose(
    caro,
    "Localization",
    "Local ring",
    "Module, Prime ideal, Exact sequence, Universal property",
  )
  noetherian_rings =
    propose(dani, "Noetherian rings", "Noetherian ring", "Module, Prime ideal, Local ring, Ideal")
  nullstellensatz = propose(
    ana,
    "The Nullstellensatz",
    "Affine variety",
    "Noetherian ring, prime ideal, Quotient ring, Radical",
  )
  primary_decomposition = propose(eze, "Primary decomposition", "Radical", "Prime ideal")

  about = About { name: "Commutative algebra", meets: "Thursdays at 14:00, Pabellón I" }
  _ = olga.send(Server.seminar.describe(Edit.of(About {}, about)))
  olga.send(Server.schedule.add_weeks(march(4), 6))
  arrange_as(olga, [
    rings_and_ideals,
    modules,
    localization,
    noetherian_rings,
    none,
    nullstellensatz,
  ])
  away(caro, [4])
  away(dani, [4, 11])
  away(eze, [4, 18])
  away(beto, [25])
  wait(336h)
  Term {
    olga,
    ana,
    beto,
    caro,
    dani,
    eze,
    rings_and_ideals,
    modules,
    localization,
    noetherian_rings,
    nullstellensatz,
    primary_decomposition,
  }
}

fn propose(speaker: TestClient, title: Title, explains: Str, assumes: Str) -> Text {
  summary = "We follow Atiyah and Macdonald, with examples from number theory."
  outline = Outline { title, summary, explains: ideas(explains), assumes: ideas(assumes) }
  speaker.send(Server.talks.propose(outline))
}

fn ideas(text: Str) -> IdeaList {
  IdeaList.of(text.split(',').list().filter_map(name => IdeaName.of(Text(name)))) else never
}

fn away(member: TestClient, days: [Int]) {
  for day in days { member.send(Server.absences.set_away(march(day), true)) }
}
