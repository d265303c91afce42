// Looks for every reading of several names in every reading of a text. There are too many readings
// to try in turn. So each name becomes a list of steps, and this goes through the text's tokens
// once, keeping each place in those steps that some reading has reached.
//
// The name "KLP" has the steps `space k l p space end`, and the text "K.L.P." has the tokens
// `space k sign l sign p sign space`. The first space passes the first step, and "k" the next. Each
// of the first two dots is read as nothing, which leaves the place where it was, so "l" and "p"
// pass their steps too. The last dot is read as a space, which passes the last `space` and reaches
// `end`.
//
// The other way round, each dot in the name "K.L.P." becomes steps that can be passed with no text
// at all, so the text "KLP" reaches its `end` too.
part of names

// A part of a name. As in a Token, a gap may be read as nothing or as a space.
type Step =
  | letter(Char)
  | space
  | gap
  | gap_or_skip(Size)  // a gap, after which that many steps may be left out
  | end                // the whole name has been found

// All the names' steps are in one list, and a place is the index of a step that's still to be
// passed. A text that repeats itself can keep thousands of places alive, so each set of them gets a
// number, and each move from one set to the next is worked out only once.
type NameMatcher {
  steps: List<Step> = [],
  starts: BitSet = BitSet(),                // the place of each name's first step
  ends: BitSet = BitSet(),                  // and of its `end`
  sets: List<BitSet> = [BitSet()],          // each set of places so far, by its number
  numbers: Map<List<u64>, Size> = Map(),    // the other way round
  moves: Map<(Size, Token), Size> = Map(),  // which set a token leads to from each set
}

// ## A name's steps

fn NameMatcher.new(names: [List<Token>]) -> NameMatcher {
  var matcher = NameMatcher {}
  for name in names {
    steps = steps_of(if may_be_touched(name) { without_edges(name) } else { name })
    if not steps.any(step => step is :letter(_)) { continue }
    matcher.starts.add(matcher.steps.size)
    matcher.steps.extend(steps)
    matcher.ends.add(matcher.steps.size)
    matcher.steps.push(:end)
  }

  matcher
}

fn may_be_touched(name: [Token]) -> Bool {
  name.any(token => token is :letter(c) and unicode.is_letter(c) and needs_no_space(c))
}

// From its first letter to its last, so that it asks for no space around it.
fn without_edges(name: [Token]) -> [Token] {
  first = name.find_where(token => token is :letter(_)) else return []
  last = name.find_last_where(token => token is :letter(_)) else return []
  name[first..last + 1]
}

// A sign becomes what it stands for, between two gaps, since those letters may join the word on
// either side or stand apart from it. So the ™ in "A™B" is `gap_or_skip(3) t m gap`, which is found
// in "ATMB" and in "A TM B". Skipping the three leaves just the first gap, as in "AB" and "A B".
//
// A name that has nothing but signs can't skip them, or it would be found in every text.
fn steps_of(name: [Token]) -> List<Step> {
  has_letters = name.any(token => token is :letter(_))
  name.flat_map(token => {
    :sign(sign) = token else return [step_of(token)]
    spelled = spelled_out(sign).map(step_of) + [:gap]
    [if has_letters { Step.gap_or_skip(spelled.size) } else { Step.gap }] + spelled
  })
}

fn step_of(token: Token) -> Step {
  match token {
    :letter(c) => :letter(c)
    :space => :space
    :gap | :sign(_) => :gap
  }
}

// ## Going through a text

fn NameMatcher.finds_name(edit self, text: [Token]) -> Bool {
  var number: Size = 0
  for token in text {
    if @moves.get((number, token)) is some(next) {
      number = next
      continue
    }

    places = @places_after(@sets[number], token)
    if places.has_any(@ends) { return true }
    next = @numbers.get_or_insert(places.key(), @sets.size)
    if next == @sets.size { @sets.push(places) }
    @moves[(number, token)] = next
    number = next
  }

  false
}

// Where the readings of `token` lead from `places`. As in a name, a sign is either a gap, or what
// it stands for between two gaps.
fn NameMatcher.places_after(self, places: BitSet, token: Token) -> BitSet {
  :sign(sign) = token else return @advance(places, token)
  var as_gap = @advance(places, :gap), as_spelled = copy as_gap
  for part in spelled_out(sign) + [:gap] { as_spelled = @advance(as_spelled, part) }
  as_gap.add_all(as_spelled)
  as_gap
}

// Where a letter, a space or a gap leads from `places`. A name may also start after any of them.
fn NameMatcher.advance(self, places: BitSet, token: Token) -> BitSet {
  var next = copy @starts
  for at in places.iter() {
    match (token, @steps[at]) {
      (_, :end) => next.add(at)  // A name stays found, even if it ends inside a spelled-out sign.
      (:letter(c), step) => if step == :letter(c) { next.add(at + 1) }
      (:space, :letter(_)) => {}  // A space can't come inside one of the name's words.
      else => next.add(at)        // A gap may be nothing, and a run of spaces counts as one.
    }
  }

  @pass_separators(edit next, token is not :letter(_))
  next
}

// Adds the places that can be reached with no more of the text. A gap can always be passed, and a
// space can be if the text is between two words.
fn NameMatcher.pass_separators(self, edit places: BitSet, is_between_words: Bool) {
  var from = 0
  while places.first_from(from) is some(at) {
    match @steps[at] {
      :gap => places.add(at + 1)
      :gap_or_skip(count) => {
        places.add(at + 1)
        places.add(at + 1 + count)
      }
      :space => if is_between_words { places.add(at + 1) }
      :letter(_) | :end => {}
    }

    from = at + 1
  }
}
