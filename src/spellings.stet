// Gives each idea one spelling throughout the plan, so that the rest of the code can compare names
// as they are. What each speaker typed stays saved as it was.
import ../share/idea_names
import ../share/plan { Preference, Talk }

// The spelling of the first talk to explain an idea wins, or else that of the first to mention it.
pub fn unify(take talks: List<Talk>) -> List<Talk> {
  // Between them, these say that two names come out equal just if they're the same idea.
  claim result.size == (old talks).size
  claim every i in 0..result.size { is_same_talk(result[i], (old talks)[i]) }
  claim every a in result {
    every b in result { spell_alike(a, b) }
  }

  var spellings = Map<Text, Text>()
  for at, edit talk in talks {
    invariant every i in 0..at { follows(talks[i].explains, spellings) }

    respell(edit talk.explains, edit spellings)
  }

  for at, edit talk in talks {
    invariant every i in 0..talks.size { follows(talks[i].explains, spellings) }
    invariant every i in 0..at {
      follows(talks[i].assumes, spellings) and follows(talks[i].recaps, spellings)
    }

    respell(edit talk.assumes, edit spellings)
    respell(edit talk.recaps, edit spellings)
  }

  // These come last, since a length or a ruling mustn't change how a talk's idea is spelled.
  for at, edit talk in talks {
    invariant every i in 0..talks.size {
      follows(talks[i].explains, spellings)
        and follows(talks[i].assumes, spellings)
        and follows(talks[i].recaps, spellings)
    }

    invariant every i in 0..at { follows(talks[i].preferences.map(it => it.idea), spellings) }

    respell_preferences(edit talk.preferences, edit spellings)
  }

  talks
}

fn respell_preferences(edit preferences: List<Preference>, edit spellings: Map<Text, Text>) {
  proved require is_keyed(spellings)

  claim is_keyed(spellings) and follows(preferences.map(it => it.idea), spellings)
  claim are_same_preferences(preferences, old preferences)
  claim every key, name in old spellings { spellings.get(key) == name }

  var names = preferences.map(it => it.idea)
  respell(edit names, edit spellings)
  preferences = List.filled_by(names.size, i => Preference { ..preferences[i], idea: names[i] })
}

fn respell(edit names: List<Text>, edit spellings: Map<Text, Text>) {
  proved require is_keyed(spellings)

  claim is_keyed(spellings) and follows(names, spellings) and are_same_ideas(names, old names)
  claim every key, name in old spellings { spellings.get(key) == name }

  for at, edit name in names {
    invariant is_keyed(spellings)
      and follows(names[..at], spellings)
      and are_same_ideas(names, old names)

    name = copy spellings.get_or_insert(idea_names.key(name), name)
  }
}

// The talks differ at most in how they spell their ideas.
pub spec fn is_same_talk(a: Talk, b: Talk) -> Bool {
  a == Talk {
    ..b,
    explains: a.explains,
    assumes: a.assumes,
    recaps: a.recaps,
    preferences: a.preferences,
  }
    and are_same_ideas(a.explains, b.explains)
    and are_same_ideas(a.assumes, b.assumes)
    and are_same_ideas(a.recaps, b.recaps)
    and are_same_preferences(a.preferences, b.preferences)
}

pub spec fn are_same_preferences(a: [Preference], b: [Preference]) -> Bool {
  a.size == b.size and every i in 0..a.size {
    a[i] == Preference { ..b[i], idea: a[i].idea }
      and idea_names.key(a[i].idea) == idea_names.key(b[i].idea)
  }
}

pub spec fn are_same_ideas(a: [Text], b: [Text]) -> Bool {
  a.size == b.size and every i in 0..a.size { idea_names.key(a[i]) == idea_names.key(b[i]) }
}

// An idea that both talks mention has one spelling in them.
pub spec fn spell_alike(a: Talk, b: Talk) -> Bool {
  every x in a.explains + a.assumes + a.recaps + a.preferences.map(it => it.idea) {
    every y in b.explains + b.assumes + b.recaps + b.preferences.map(it => it.idea) {
      x == y or idea_names.key(x) != idea_names.key(y)
    }
  }
}

spec fn is_keyed(spellings: Map<Text, Text>) -> Bool {
  every key, name in spellings { idea_names.key(name) == key }
}

spec fn follows(names: [Text], spellings: Map<Text, Text>) -> Bool {
  every name in names { spellings.get(idea_names.key(name)) == name }
}

test "an idea is spelled as the talk that explains it does" {
  speaker = plan.Member { id: "ana", name: "Ana" }
  talks = unify([
    Talk { id: "1", speaker, title: "", assumes: ["modulo", "Haz"], recaps: ["MODULO"] },
    Talk { id: "2", speaker, title: "", explains: ["Módulo"], assumes: ["haz"] },
  ])

  expect talks[0].assumes == ["Módulo", "Haz"] and talks[0].recaps == ["Módulo"]
  expect talks[1].assumes == ["Haz"]
}
