// A slow model of the puzzle, which plays directly on a level's drawing and calls none of the
// program's code. Its drawings are rectangles.
import random

const occupants = " @$o"
const occupants_on_marks = ".+*O"

fn occupant(cells: [u8], at: Int) -> u8 {
  if occupants_on_marks.find(cells[at]) is some(i) { occupants[i] } else { cells[at] }
}

fn put(edit cells: [u8], at: Int, symbol: u8, is_mark: Bool) {
  i = occupants.find(symbol) else panic("not an occupant")
  cells[at] = if is_mark { occupants_on_marks[i] } else { symbol }
}

fn shift(edit cells: [u8], from: Int, to: Int) {
  put(edit cells, to, occupant(cells, from), occupants_on_marks.has(cells[to]))
  put(edit cells, from, ' ', occupants_on_marks.has(cells[from]))
}

fn keeper_of(drawing: Str) -> Int {
  drawing.find('@') else drawing.find('+') else panic("no keeper")
}

// Left, up, right and down.
fn offsets(drawing: Str) -> [Int; 4] {
  line = drawing.find_or_end('\n') + 1
  [-1, -line, 1, line]
}

// Returns the drawing after a step or a push from the given cell, if one is possible.
fn advance(drawing: Str, from: Int, offset: Int) -> Text? {
  var cells = copy drawing.bytes
  if from != keeper_of(drawing) { shift(edit cells, keeper_of(drawing), from) }
  ahead = occupant(cells, from + offset)
  if ahead is '$' | 'o' {
    var at = from + offset
    while occupant(cells, at + offset) == ' ' {
      shift(edit cells, at, at + offset)
      at += offset
      if ahead == '$' { break }
    }
  }

  if occupant(cells, from + offset) != ' ' { return none }
  shift(edit cells, from, from + offset)
  cells.into_text()
}

// Returns the cells that the keeper can walk to.
pub fn walkable(drawing: Str) -> List<Int> {
  var found: List<Int> = [keeper_of(drawing)], cells = copy drawing.bytes, done = 0
  steps = offsets(drawing)
  while done < found.size {
    for offset in steps {
      next = found[done] + offset
      if cells[next] is ' ' | '.' {
        cells[next] = '#'
        found.push(next)
      }
    }

    done += 1
  }

  found
}

// Returns the drawing with the keeper on each of those cells.
pub fn after_each_walk(drawing: Str) -> List<Text> {
  walkable(drawing).map(to => {
    var cells = copy drawing.bytes
    if to != keeper_of(drawing) { shift(edit cells, keeper_of(drawing), to) }
    cells.utf8_lossy()
  })
}

pub fn after_each_push(drawing: Str) -> List<Text> {
  var results = List<Text>()
  steps = offsets(drawing)
  for from in walkable(drawing) {
    for offset in steps {
      if drawing[from + offset] is '$' | '*' | 'o' | 'O'
          and advance(drawing, from, offset) is some(next) {
        results.push(next)
      }
    }
  }

  results
}

// Makes a level by playing at random, and then putting the marks where the barrels ended up. So it
// can be solved, though most positions that can be reached in it can't.
pub fn solvable_level(seed: u64, width: Size, height: Size, barrel_count: Size) -> Text {
  var rng = random.new(seed)
  start = random_room(edit rng, width, height, barrel_count)
  winning_line(edit rng, start, 12)[0]
}

// Draws a keeper, barrels and a few walls, but no marks.
pub fn random_room(edit rng: random.Rng, width: Size, height: Size, barrel_count: Size) -> Text {
  var inside = random_occupants(edit rng, barrel_count)
  while inside.size < width * height {
    inside.push(if rng.chance(0.15) { '#' } else { ' ' })
  }

  rng.shuffle(edit inside)
  walled(width, height, (row, column) => inside[row * width + column])
}

fn random_occupants(edit rng: random.Rng, barrel_count: Size) -> List<u8> {
  var chosen: List<u8> = ['@']
  for _ in 0..barrel_count {
    chosen.push(if rng.chance(0.5) { '$' } else { 'o' })
  }

  chosen
}

pub fn walled(width: Size, height: Size, symbol_at: fn(Int, Int) -> u8) -> Text {
  edge = "#".repeat(width + 2)
  rows = List.filled_by(height, row => List.filled_by(width, column => symbol_at(row, column)))
  "{edge}\n{rows.map(row => "#{row.utf8_lossy()}#\n").join("")}{edge}"
}

// Scatters a keeper and barrels over an empty room.
pub fn furnished(edit rng: random.Rng, room: Str, barrel_count: Size) -> Text {
  var cells = copy room.bytes
  var empty = List.filled_by(room.size, at => at).filter(at => room[at] == ' ')
  rng.shuffle(edit empty)
  for i, symbol in random_occupants(edit rng, barrel_count) { cells[empty[i]] = symbol }
  cells.utf8_lossy()
}

// Returns the drawing at the start and after each of some random pushes, with marks that make those
// a solution. That says how many pushes are enough, even in a level that's too large to solve.
pub fn winning_line(edit rng: random.Rng, start: Str, pushes: Size) -> List<Text> {
  var line: List<Text> = [start]
  for _ in 0..pushes {
    line.push(rng.choice(after_each_push(line[line.size - 1])) else break)
  }

  line.map(drawing => {
    var cells = copy drawing.bytes
    for at, symbol in line[line.size - 1].bytes {
      if symbol is '$' | 'o' { put(edit cells, at, cells[at], true) }
    }

    cells.utf8_lossy()
  })
}

// Moves a level to the bottom right of a larger drawing, which changes no answer. At the top left
// is a sealed room of `spare` squares, with one barrel that's on its mark.
pub fn in_far_corner(drawing: Str, width: Size, height: Size, spare: Size) -> Text {
  rows = drawing.lines()
  (top, left) = (height + 1 - rows.size, width + 1 - rows[0].size)
  var dug = 0
  walled(width, height, (row, column) => {
    if row >= top and column >= left { return rows[row - top][column - left] }
    dug += 1
    if dug == 1 { '*' } else if dug <= spare { ' ' } else { '#' }
  })
}

// Moves one bare mark to a random cell of floor, which often leaves the level with no solution.
pub fn with_a_mark_moved(drawing: Str, seed: u64) -> Text {
  var rng = random.new(seed), cells = copy drawing.bytes
  empty = List.filled_by(cells.size, at => at).filter(at => cells[at] == ' ')
  if cells.find('.') is some(mark) and rng.choice(empty) is some(to) { cells.swap(mark, to) }
  cells.utf8_lossy()
}

// Returns every drawing that pushes lead to, with the fewest that solve it, or none if it's
// hopeless.
pub fn solve_everything(start: Str) -> Map<Text, Int?> {
  var sources = Map<Text, List<Text>>(), pending: List<Text> = [start]
  sources[start] = []
  while pending.pop() is some(drawing) {
    for next in after_each_push(drawing) {
      if not sources.has(next) { pending.push(next) }
      sources.get_or_insert(next, []).push(drawing)
    }
  }

  var fewest = Map<Text, Int?>(), pushes = 0
  var layer = sources.keys().filter(drawing => not drawing.has('$') and not drawing.has('o'))
  while not layer.is_empty() {
    for drawing in replace(edit layer, []) {
      if fewest.has(drawing) { continue }
      fewest[drawing] = pushes
      layer.extend(sources.get(drawing) else panic("never reached"))
    }

    pushes += 1
  }

  for drawing, _ in sources {
    if not fewest.has(drawing) { fewest[drawing] = none }
  }

  fewest
}

pub fn fewest_pushes(drawing: Str) -> Int? {
  solve_everything(drawing).get(drawing) else panic("the start is missing")
}

// Returns none if any of the moves is illegal.
pub fn after_moves(start: Str, moves: Str) -> Text? {
  var drawing: Text = start
  for letter in moves.bytes {
    way = try "lurd".find(letter.lower_ascii())
    (keeper, offset) = (keeper_of(drawing), offsets(drawing)[way])
    if "$*oO".has(drawing[keeper + offset]) != "LURD".has(letter) { return none }
    drawing = try advance(drawing, keeper, offset)
  }

  drawing
}

pub fn is_solved_by(start: Str, moves: Str) -> Bool {
  after_moves(start, moves) is some(drawing) and not drawing.has('$') and not drawing.has('o')
}

// Returns the fewest pushes that solve a level, and the fewest moves that do it with so many. It
// tries one move at a time.
pub fn par(start: Str) -> (Int, Int)? {
  var pending = Heap<(Int, Int, Text)>(), seen = Set<Text>()
  pending.push((0, 0, start), (a, b) => a < b)
  while pending.pop((a, b) => a < b) is some((pushes, moves, drawing)) {
    if not drawing.has('$') and not drawing.has('o') { return (pushes, moves) }
    if seen.has(drawing) { continue }
    seen.add(drawing)
    keeper = keeper_of(drawing)
    for offset in offsets(drawing) {
      next = advance(drawing, keeper, offset) else continue
      is_push = "$*oO".has(drawing[keeper + offset])
      pending.push((pushes + Int(is_push), moves + 1, next), (a, b) => a < b)
    }
  }

  none
}
