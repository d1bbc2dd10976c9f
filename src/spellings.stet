// Gives each idea one spelling throughout the plan, so that the rest of the code can compare names
// as they are. What each speaker typed stays saved as it was.
import ../share/idea_names
import ../share/plan { Talk }

// The spelling of the first talk to explain an idea wins, or else that of the first to mention it.
pub fn unify(take talks: List<Talk>) -> List<Talk> {
  var spellings = Map<Text, Text>()
  for edit talk in talks { respell(edit talk.explains, edit spellings) }
  for edit talk in talks {
    respell(edit talk.assumes, edit spellings)
    respell(edit talk.recaps, edit spellings)
  }

  talks
}

fn respell(edit names: List<Text>, edit spellings: Map<Text, Text>) {
  for edit name in names {
    name = copy spellings.get_or_insert(idea_names.key(name), name)
  }
}

test "an idea is spelled as the talk that explains it does" {
  speaker = plan.Member { id: "ana", name: "Ana" }
  talks = unify([
    Talk { id: "1", speaker, title: "", assumes: ["modulo", "Haz"], recaps: ["MODULO"] },
    Talk { id: "2", speaker, title: "", explains: ["Módulo"], assumes: ["haz"] },
  ])

  expect talks[0].assumes == ["Módulo", "Haz"] and talks[0].recaps == ["Módulo"]
  expect talks[1].assumes == ["Haz"]
}
