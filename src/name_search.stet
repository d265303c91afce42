// Looks for every reading of several names in every reading of a text. There are too many readings
// to try in turn, so this goes through the text once, and keeps each place in the names that some
// reading has reached.
part of names

// A part of a name. `optional` is a gap, after which that many steps may be skipped.
type Step = letter(Char) | space | optional(Size) | end

// The names' steps are in one list, and a place is an index of it. A text that repeats itself can
// keep thousands of places alive, so each set of them gets a number, and each move from one set to
// the next is worked out only once.
type Search {
  steps: List<Step> = [],
  starts: BitSet = BitSet(),
  ends: BitSet = BitSet(),
  sets: List<BitSet> = [BitSet()],
  numbers: Map<List<u64>, Size> = Map(),
  moves: Map<(Size, Token), Size> = Map(),
}

fn Search.new(names: [List<Token>]) -> Search {
  var search = Search {}
  for name in names {
    steps = steps_of(if may_be_touched(name) { without_edges(name) } else { name })
    if not steps.any(step => step is :letter(_)) { continue }
    search.starts.add(search.steps.size)
    search.steps.extend(steps)
    search.ends.add(search.steps.size)
    search.steps.push(:end)
  }

  search
}

fn may_be_touched(name: [Token]) -> Bool {
  name.any(token => token is :letter(c) and unicode.is_letter(c) and needs_no_space(c))
}

// From its first letter to its last, so that it asks for no space around it.
fn without_edges(name: [Token]) -> [Token] {
  first = name.find_where(token => token is :letter(_)) else return []
  last = name.find_last_where(token => token is :letter(_)) else return []
  name[first..last + 1]
}

// A name that has nothing but signs is read only as what they stand for.
fn steps_of(name: [Token]) -> List<Step> {
  has_letters = name.any(token => token is :letter(_))
  name.flat_map(token => {
    :sign(sign) = token else return [step_of(token)]
    spelled = spelled_out(sign).map(step_of) + [:optional(0)]
    [Step.optional(if has_letters { spelled.size } else { 0 })] + spelled
  })
}

fn step_of(token: Token) -> Step {
  match token {
    :letter(c) => :letter(c)
    :space => :space
    :gap | :sign(_) => :optional(0)
  }
}

fn Search.finds_name(edit self, text: [Token]) -> Bool {
  var number: Size = 0
  for token in text {
    if @moves.get((number, token)) is some(next) {
      number = next
      continue
    }

    places = @after(@sets[number], token) else return true
    next = @numbers.get_or_insert(places.key(), @sets.size)
    if next == @sets.size { @sets.push(places) }
    @moves[(number, token)] = next
    number = next
  }

  false
}

// Where `token` leads from `places`. Returns none if it completes a name.
fn Search.after(self, places: BitSet, token: Token) -> BitSet? {
  var next = try @advance(places, token)
  if token is :sign(sign) {
    var spelled = copy next
    for part in spelled_out(sign) + [:gap] { spelled = try @advance(spelled, part) }
    next.add_all(spelled)
  }

  next
}

// The same, taking a sign for a gap.
fn Search.advance(self, places: BitSet, token: Token) -> BitSet? {
  var next = copy @starts
  for at in places.iter() {
    match (token, @steps[at]) {
      (:letter(c), step) => if step == :letter(c) { next.add(at + 1) }
      (:space, :letter(_)) => {}
      else => next.add(at)
    }
  }

  @skip_ahead(edit next, token is not :letter(_))
  if next.has_any(@ends) { none } else { next }
}

// Adds the places that can be reached with no more of the text.
fn Search.skip_ahead(self, edit places: BitSet, is_between_words: Bool) {
  var from = 0
  while places.first_from(from) is some(at) {
    match @steps[at] {
      :optional(count) => {
        places.add(at + 1)
        places.add(at + 1 + count)
      }
      :space => if is_between_words { places.add(at + 1) }
      :letter(_) | :end => {}
    }

    from = at + 1
  }
}
