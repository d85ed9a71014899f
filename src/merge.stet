// Merges variables into reads.
//
// It takes the variables fastest first. Each joins the nearby read where it adds the fewest words a
// second, or starts its own if that's cheaper. A read stops growing at one tick's allowance, since
// a longer one is likelier to meet an update, and keeps the others waiting.
import ./debug_port { Link }
import ./fit { Reserve }
import ./memory { Word }
import ./rate { Rate }
import ./read as reads { Member, Read }
import ./urgency { is_urgent }
import ./watch_list { Variable }

// What a read fetches. `data` is in ascending order, and has only the words that hold variables.
type Shape { counter: Word?, data: List<Word>, cost: Size }

// A read that can still grow.
type Draft { rate: Rate, shape: Shape, members: List<Size> }

// The first and the latest draft to use a word. The first is the fastest, and the latest is the
// likeliest to have the same rate as the next variable, so no others are worth trying.
type Users { first: Size, latest: Size }

// How far a read may grow, within a tick's allowance.
pub type Merging =
  | freely
  | beside(Reserve)     // only as far as goes between the reserve's reads
  | sparingly(Reserve)  // the same, and counting the second setup of a read that's cut in two
  | not_at_all

type Merger {
  link: Link,
  merging: Merging,
  drafts: List<Draft> = [],
  users: Map<Word, Users> = Map(),
}

// Merges the variables that have these places in the watch list.
pub fn reads_for(
  take places: List<Size>,
  merging: Merging,
  variables: [Variable],
  link: Link,
) -> List<Read> {
  claim every read in result { read.is_for(variables) }

  var merger = Merger { link, merging }
  places.sort_by(index => (-variables[index].rate, variables[index].address))
  for index in places { merger.add(index, variables[index]) }
  merger.drafts.map(draft => draft.finish(variables, link))
}

fn Merger.add(edit self, index: Size, variable: Variable) {
  alone = Shape { counter: none, data: [], cost: 0 }.with_variable(variable, @link)
  var chosen = @drafts.size, shape = alone, least_load = alone.cost * variable.rate + 1
  for candidate in @drafts_near(variable) {
    draft = @drafts[candidate]
    if not draft.suits(variable) { continue }
    grown = draft.shape.with_variable(variable, @link)
    added_load = (grown.cost - draft.shape.cost) * draft.rate
    is_short = grown.cost <= @link.allowance or grown.words(@link) == draft.shape.words(@link)
    if added_load < least_load and is_short and @may_merge(draft, variable, alone, grown) {
      (chosen, shape, least_load) = (candidate, grown, added_load)
    }
  }

  if chosen == @drafts.size {
    @drafts.push(Draft { rate: variable.rate, shape, members: [index] })
  } else {
    @drafts[chosen].shape = shape
    @drafts[chosen].members.push(index)
  }

  for word in variable.first_word()..=variable.last_word() { @note_use(word, chosen) }
  if variable.counter is some(counter) { @note_use(counter, chosen) }
}

// `alone` is the variable's own shape, and `grown` is the draft's with the variable in it.
fn Merger.may_merge(self, draft: Draft, variable: Variable, alone: Shape, grown: Shape) -> Bool {
  match @merging {
    :freely => true
    :not_at_all => false

    // A slower variable that lengthened an urgent read would take room from every tick.
    :beside(_) if is_urgent(draft.rate) =>
      is_urgent(variable.rate) or grown.cost == draft.shape.cost
    :beside(reserve) => @goes_between(reserve, draft, variable, alone, grown)
    :sparingly(reserve) => {
      added = reserve.cost_after(grown.words(@link)) - reserve.cost_after(draft.shape.words(@link))
      added * draft.rate <= reserve.cost_after(alone.words(@link)) * variable.rate
        and @goes_between(reserve, draft, variable, alone, grown)
    }
  }
}

// Whether the grown read shuts out no more of the steady ones than the draft did.
fn Merger.goes_between(
  self,
  reserve: Reserve,
  draft: Draft,
  variable: Variable,
  alone: Shape,
  grown: Shape,
) -> Bool {
  shut_out = reserve.shut_out_by(grown.words(@link))
  if shut_out > reserve.shut_out_by(draft.shape.words(@link)) { return false }

  // A read that's too long isn't made again, so it's no place for a value that could be.
  shut_out == 0 or variable.counter is none or reserve.shut_out_by(alone.words(@link)) > 0
}

fn Merger.note_use(edit self, word: Word, draft: Size) {
  edit users = @users.get_or_insert(word, Users { first: draft, latest: draft })
  users.latest = draft
}

// Returns the drafts that could share a burst or a counter with the variable.
fn Merger.drafts_near(self, variable: Variable) -> Set<Size> {
  reach = @link.setup + 1
  from = max(variable.first_word() - reach, 0)
  to = min(variable.last_word() + reach, memory.size_in_words - 1)
  var near = Set<Size>()
  for word in from..=to {
    if @users.get(word) is some(users) { near.extend([users.first, users.latest]) }
  }

  if variable.counter is some(counter) and @users.get(counter) is some(users) {
    near.extend([users.first, users.latest])
  }

  near
}

// A read has at most one counter. A slower variable may join only at half the read's rate or less,
// since then each of its periods contains a whole period of the read's, and so gets a sample.
fn Draft.suits(self, variable: Variable) -> Bool {
  (variable.rate == @rate or 2 * variable.rate <= @rate)
    and (variable.counter is none or @shape.counter is none or variable.counter == @shape.counter)
}

fn Shape.with_variable(self, variable: Variable, link: Link) -> Shape {
  var data = @data
  for word in variable.first_word()..=variable.last_word() {
    at = data.partition_point(other => other < word)
    if data.get(at) != word { data.insert(at, word) }
  }

  counter = @counter else variable.counter
  Shape { counter, data, cost: reads.cost(reads.route(counter, data, link), link.setup) }
}

fn Shape.words(self, link: Link) -> List<Word> { reads.route(@counter, @data, link) }

fn Draft.finish(self, variables: [Variable], link: Link) -> Read {
  claim result.is_for(variables)

  words = @shape.words(link)
  data_start = Int(@shape.counter is not none)
  members = @members.map(index => {
    variable = variables[index]
    at = words[data_start..].find(variable.first_word()) else panic("a route has all of its data")
    Member { index, variable, at: data_start + at }
  })

  Read { rate: @rate, words, members }
}
