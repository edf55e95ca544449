// Fills a template's pool with versions that are usable and unlike each other.
import fnv
import random { Rng }
import ./decks { Deck }
import ./pools { Pool }
import ./rejections { Rejection, duplicate }
import ./templates { Count, Template }
import ./values { Value }
import ./version_rules { is_version_of }
import ./versions { Version }

// Each place in the pool goes to the least repetitive of this many usable versions.
const candidates_per_place = 5

pub data Outcome {
  name: Text,
  wanted: Count,
  pool: Pool,
  tried: Int,
  tried_all: Bool,  // every combination of the draws
  has_linked_sets: Bool,
  rejections: Map<Rejection, Int>,
}

pub fn Outcome.is_short(self) -> Bool { @pool.versions.size < @wanted }

// A set that's taken may use up the parts of several others, so the order of the draws matters.
pub fn Outcome.lost_a_set_as_duplicate(self) -> Bool {
  @has_linked_sets and @rejections.any((rejection, _) => rejection.is_duplicate())
}

// A template's name has no slash, so these are unique in a bank.
pub fn Outcome.version_id(self, version: Int) -> Text { "{@name}/{version + 1}" }

pub fn Outcome.question_id(self, version: Int, part: Int) -> Text {
  "{@version_id(version)}/{part + 1}"
}

// Whether the pool holds only this template's versions, and no more than it asks for.
pub spec fn Outcome.is_from(self, template: Template) -> Bool {
  @name == template.name
    and @wanted == template.versions
    and @pool.versions.size <= @wanted
    and every version in @pool.versions { is_version_of(version, template) }
}

// `tries` is the most draws to spend for each version that's wanted. The random numbers come from
// the seed and the template's name, so editing one template doesn't change another's pool.
pub fn generate(template: Template, seed: u64, tries: Count) -> Outcome uses nothing {
  claim result.is_from(template)

  budget = template.versions.checked_mul(tries) else Int.max_value()  // more than any run can spend
  var search = Search {
    rng: random.new(fnv.hash_64(template.name, earlier: fnv.hash_64(seed.le_bytes()))),
    deck: Deck(template.option_counts(), budget),
  }

  var pool = Pool.new(), history = History {}
  while pool.versions.size < template.versions {
    invariant search.keeps_to(template)
    invariant every version in pool.versions { is_version_of(version, template) }

    var candidates = search.candidates(template, pool)
    best = candidates.find_min_by(version => history.repeats(template, version)) else break
    chosen = candidates.remove(best)
    history.record(template, chosen)
    pool.add(chosen)
    for version in take candidates { search.spares.push_back(version) }
  }

  Outcome {
    name: template.name,
    wanted: template.versions,
    pool,
    tried: search.deck.dealt,
    tried_all: search.deck.has_dealt_all(),
    has_linked_sets: template.parts.size > 1,
    rejections: search.rejections,
  }
}

type Search {
  rng: Rng,
  deck: Deck,

  // Usable versions that lost to a better one. They get another turn once the deck has run out.
  spares: Deque<Version> = Deque(),
  rejections: Map<Rejection, Int> = Map(),
}

spec fn Search.keeps_to(self, template: Template) -> Bool {
  every version in @spares { is_version_of(version, template) }
}

// Returns versions that the pool could take next, or no versions if there are none left.
fn Search.candidates(edit self, template: Template, pool: Pool) -> List<Version> {
  proved require @keeps_to(template)
  claim @keeps_to(template) and every version in result { is_version_of(version, template) }

  var found = List<Version>()
  while found.size < candidates_per_place {
    version = @next_usable(template) else break
    if pool.find_duplicate(version) is some(part) {
      @rejections.increment(duplicate(template.parts[part]))
    } else {
      found.push(version)
    }
  }

  found
}

fn Search.next_usable(edit self, template: Template) -> Version? {
  proved require @keeps_to(template)
  claim @keeps_to(template)
  claim if result is some(version) { is_version_of(version, template) }

  while @deck.deal(edit @rng) is some(picks) {
    return Version(template, picks, @rng.next()) catch rejection {
      @rejections.increment(rejection)
      continue
    }
  }

  @spares.pop_front()
}

// How often each name has had each value in the pool.
type History { counts: Map<(Text, Value), Int> = Map() }

fn History.record(edit self, template: Template, version: Version) {
  for name in template.answer_names() + template.drawn_names() {
    @counts.increment(entry(name, version))
  }
}

// Answers count first, since a repeated answer is what a student can copy from a neighbor.
fn History.repeats(self, template: Template, version: Version) -> (Int, Int) {
  (@count(template.answer_names(), version), @count(template.drawn_names(), version))
}

fn History.count(self, names: [Text], version: Version) -> Int {
  names.sum(name => @counts.get(entry(name, version)) else 0)
}

fn entry(name: Text, version: Version) -> (Text, Value) {
  (name, version.values.get(name) else panic("a version has all its template's names"))
}
