// Works out what each push that a player could make would cost.
import parallel
import ./analysis { Outcome, Verdict }
import ./legal_pushes { Push }
import ./limits { Limits }
import ./review { Stage }
import ./rules { Cellar, Move, Point, Position }
import ./solver
import ./walking

// A few searches are begun side by side, and the hard ones are then finished in turn. The memory of
// one that's waiting grows with its barrels, so a batch has only about this many in all.
const barrels_per_batch = 48

// What's known of a position. A solution has the fewest pushes, and is empty if it's solved. In a
// stranded one, a barrel has just come to rest on a dead square.
pub type Fate = solvable(solution: List<Move>) | stranded | hopeless | undecided

// The fate is that of the position after the push.
pub data Choice { push: Push, fate: Fate }

pub type Turn {
  pub readonly pushes_made: Size,
  pub readonly position: Position,
  pub readonly fate: Fate,

  // A solved or hopeless position has no choices. If one is followed, this has its index.
  pub readonly choices: List<Choice>,
  pub readonly followed: Int? = none,
}
  // A position is undecided only if one of its pushes is, and none of them solves the level.
  claim if @fate is :undecided {
    @choices.any(choice => choice.fate is :undecided)
      and @choices.all(choice => choice.fate.to_go() != 0)
  }

pub type Rating = best(to_go: Int) | safe(to_go: Int) | dead_square | fatal | undecided

// Sums up the turns that have been shown.
pub data Totals {
  best: Int = 0,
  safe: Int = 0,
  fatal: Int = 0,
  undecided: Int = 0,

  // Whether any position or push was undecided, and whether the last position was hopeless.
  has_undecided: Bool = false,
  is_lost: Bool = false,

  // The moves of the pushes that were followed.
  line: List<Move> = [],
}

pub fn Fate.is_lost(self) -> Bool { self is :stranded | :hopeless }

pub fn Fate.to_go(self) -> Int? {
  :solvable(solution) = self else return none
  rules.push_count(solution)
}

// If the position's own search has reached the limit, its pushes may still settle it.
fn Turn.new(pushes_made: Size, position: Position, searched: Fate, choices: [Choice]) -> Turn {
  fate = if searched is :undecided { fate_given(choices) } else { searched }
  Turn { pushes_made, position, fate, choices: if fate.is_lost() { [] } else { copy choices } }
}

// Returns the fate of an unsolved position that has these pushes.
fn fate_given(choices: [Choice]) -> Fate {
  claim result.is_lost() == choices.all(choice => choice.fate.is_lost())

  // An undecided push might lead to a shorter solution, unless another solves the level at once.
  if choices.any(choice => choice.fate is :undecided)
      and choices.all(choice => choice.fate.to_go() != 0) {
    return :undecided
  }

  best = choices.min_by(choice => choice.fate.to_go() else Int.max_value()) else return :hopeless
  :solvable(rest) = best.fate else return :hopeless
  :solvable(best.push.moves + rest)
}

pub fn Turn.rating(self, choice: Choice) -> Rating {
  if choice.fate.to_go() is some(to_go) {
    return if @fate.to_go() == to_go + 1 { :best(to_go) } else { :safe(to_go) }
  }

  if choice.fate is :stranded { return :dead_square }
  if choice.fate.is_lost() { :fatal } else { :undecided }
}

pub fn Totals.add(edit self, turn: Turn) {
  for choice in turn.choices {
    match turn.rating(choice) {
      :best(_) => @best += 1
      :safe(_) => @safe += 1
      :dead_square | :fatal => @fatal += 1
      :undecided => @undecided += 1
    }
  }

  @has_undecided |= turn.fate is :undecided or @undecided > 0
  @is_lost = turn.fate.is_lost()
  if turn.followed is some(i) { @line.extend(turn.choices[i].push.moves) }
}

pub fn Totals.outcome(self) -> Outcome {
  if @has_undecided { :undecided } else if @is_lost { :hopeless } else { :solved }
}

// Returns the turn at the end of a line. The stages and the end are those of `review.replay`.
pub fn after(cellar: Cellar, stages: [Stage], end: Stage, limits: Limits) -> Turn {
  analysis = review.outcome_of(cellar, stages, end, limits).analysis
  fate = fate_of(analysis.verdict)
  choices = weigh(cellar, end.position, fate, analysis.dead_squares, limits)
  Turn(end.push_count, end.position, fate, choices)
}

// Shows each turn as soon as it's known, from the first stage on. It follows the stages' pushes,
// and then the first best push of each turn.
pub fn along<E>(cellar: Cellar, stages: [Stage], limits: Limits, show: fn(Turn) fails E) {
  var position = copy stages[0].position, pushes_made = 0
  analysis = solver.analyze(cellar, position, limits)
  var fate = fate_of(analysis.verdict), previous: Turn? = none
  loop {
    choices = weigh(cellar, position, fate, analysis.dead_squares, limits, previous)
    var turn = Turn(pushes_made, position, fate, choices)
    turn.followed = turn.choose(stages.get(pushes_made + 1))
    show(turn)

    // The next position isn't searched again, so it can't disagree with a decided push.
    choice = turn.choices[turn.followed else return]
    (position, fate) = (choice.push.made_in(cellar, turn.position), choice.fate)
    (pushes_made, previous) = (pushes_made + 1, turn)
  }
}

// Returns the index of the choice that leads to the next stage, or with none, of the first best
// one.
fn Turn.choose(self, next: read Stage?) -> Int? {
  if @choices.is_empty() { return none }
  stage = next else return @choices.find_where(choice => @rating(choice) is :best(_))
  @choices.find_where(choice => {
    choice.push.from == stage.position.keeper and stage.position.barrels.has(choice.push.to)
  }) else panic("a legal push wasn't listed")
}

fn weigh(
  cellar: Cellar,
  position: Position,
  fate: Fate,
  dead_squares: Set<Point>,
  limits: Limits,
  previous: Turn? = none,
) -> List<Choice> {
  // Whatever the searches find, each push that can be made is a choice, unless play is over.
  claim if fate is :solvable(_) | :undecided and not position.is_solved(cellar) {
    result.map(choice => choice.push) == legal_pushes.list(cellar, position)
  }

  if fate.is_lost() or position.is_solved(cellar) { return [] }
  var choices = List<Choice>(), open = List<Int>()
  for push in legal_pushes.list(cellar, position) {
    var known = known_after(fate, push, dead_squares)
    if known is none and previous is some(turn) and turn.dooms(cellar, push) { known = :hopeless }
    if known is none { open.push(choices.size) }
    choices.push(Choice { push, fate: known else :undecided })
  }

  for batch in open.chunks(barrels_per_batch.ceil_div(position.barrels.size)) {
    starts = batch.map(i => choices[i].push.made_in(cellar, position))
    jobs = parallel.map(starts, start => solver.begin(cellar, start, limits))
    for k, job in take jobs {
      choices[batch[k]].fate = fate_of(solver.finish(job, cellar, starts[k]).verdict)
    }
  }

  choices
}

// Returns the fate after a push, if it needs no search.
fn known_after(fate: Fate, push: Push, dead_squares: Set<Point>) -> Fate? {
  if dead_squares.has(push.to) { return :stranded }

  // A search after the solution's own first push might reach the limit, and leave no push best.
  // Both walk the same way, so that push's moves are the solution's first.
  :solvable(solution) = fate else return none
  if solution.first_items(push.moves.size) != push.moves { return none }
  :solvable(copy solution[push.moves.size..])
}

// Returns true only if a push of the next turn is fatal: it was so in this turn too, and making it
// before the followed push leads to the same position. That saves repeating the slowest searches.
fn Turn.dooms(self, cellar: Cellar, later: Push) -> Bool {
  followed = @choices[@followed else return false].push
  fatal = @choices.first_where(choice => {
    choice.fate.is_lost() and choice.push.from == later.from and choice.push.to == later.to
  }) else return false

  lost = fatal.push.made_in(cellar, @position)
  delayed = legal_pushes.find(cellar, lost, followed.from, followed.direction) else return false
  swapped = delayed.made_in(cellar, lost)
  actual = later.made_in(cellar, followed.made_in(cellar, @position))
  swapped.barrels == actual.barrels
    and walking.shortest_walk(cellar, swapped, actual.keeper) is not none
}

fn fate_of(take verdict: Verdict) -> Fate {
  match take verdict {
    :solved(solution) => :solvable(solution)
    :hopeless(_) => :hopeless
    :undecided => :undecided
  }
}
