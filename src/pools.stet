// A template's finished versions.
import ./looks { look }
import ./versions { Version }

// A prompt shows all that its answer depends on, so two questions are the same if their prompts
// read the same, whatever the order of their choices.
pub type Pool {
  pub readonly versions: List<Version>,

  // Where each prompt is, by its look.
  places: Map<Text, Place>,
}
  claim every v, version in @versions {
    every p, question in version.questions {
      @places.get(look(question.prompt)) == Place { version: v, part: p }
    }
  }

data Place { version: Int, part: Int }

// No question is in a pool twice, whether in two versions or in two parts of one.
pub proof fn has_no_duplicates(pool: Pool, v: Size, p: Size, w: Size, q: Size) {
  require v < pool.versions.size, p < pool.versions[v].questions.size
  require w < pool.versions.size, q < pool.versions[w].questions.size
  require v != w or p != q

  claim look(pool.versions[v].questions[p].prompt) != look(pool.versions[w].questions[q].prompt)
}

pub fn Pool.new() -> Pool { Pool { versions: [], places: Map() } }

// Returns the position of the first part that would be a duplicate.
pub fn Pool.find_duplicate(self, version: Version) -> Int? {
  claim if result is none {
    every p, question in version.questions {
      not @places.has(look(question.prompt))
        and every q in 0..p { look(version.questions[q].prompt) != look(question.prompt) }
    }
  }

  looks = version.questions.map(question => look(question.prompt))
  for p, text in looks {
    if @places.has(text) or looks[..p].has(text) { return p }
  }

  none
}

pub fn Pool.add(edit self, take version: Version) {
  require @find_duplicate(version) is none
  claim identical(@versions, old @versions + [old version])

  v = @versions.size
  for p, question in version.questions {
    invariant every q in 0..p {
      @places.get(look(version.questions[q].prompt)) == Place { version: v, part: q }
    }

    @places[look(question.prompt)] = Place { version: v, part: p }
  }

  @versions.push(version)
}
