// A slow model of the puzzle, which plays directly on a level's drawing and calls none of the
// program's code. Its drawings are rectangles.
import random

const occupants = " @$o"
const occupants_on_marks = ".+*O"

fn occupant(cells: [u8], at: Int) -> u8 {
  if occupants_on_marks.find(cells[at]) is some(i) { occupants[i] } else { cells[at] }
}

fn put(edit cells: [u8], at: Int, symbol: u8, is_mark: Bool) {
  i = occupants.find(symbol) else panic("not an occupant")
  cells[at] = if is_mark { occupants_on_marks[i] } else { symbol }
}

fn shift(edit cells: [u8], from: Int, to: Int) {
  put(edit cells, to, occupant(cells, from), occupants_on_marks.has(cells[to]))
  put(edit cells, from, ' ', occupants_on_marks.has(cells[from]))
}

fn keeper_of(drawing: Str) -> Int {
  drawing.find('@') else drawing.find('+') else panic("no keeper")
}

// Left, up, right and down.
fn offsets(drawing: Str) -> [Int; 4] {
  line = drawing.find_or_end('\n') + 1
  [-1, -line, 1, line]
}

// Returns the drawing after a step or a push from the given cell, if one is possible.
fn advance(drawing: Str, from: Int, offset: Int) -> Text? {
  var cells = copy drawing.bytes
  if from != keeper_of(drawing) { shift(edit cells, keeper_of(drawing), from) }
  ahead = occupant(cells, from + offset)
  if ahead is '$' | 'o' {
    var at = from + offset
    while occupant(cells, at + offset) == ' ' {
      shift(edit cells, at, at + offset)
      at += offset
      if ahead == '$' { break }
    }
  }

  if occupant(cells, from + offset) != ' ' { return none }
  shift(edit cells, from, from + offset)
  cells.into_text()
}

// Returns the cells that the keeper can walk to.
pub fn walkable(drawing: Str) -> List<Int> {
  var found: List<Int> = [keeper_of(drawing)], cells = copy drawing.bytes, done = 0
  steps = offsets(drawing)
  while done < found.size {
    for offset in steps {
      next = found[done] + offset
      if cells[next] is ' ' | '.' {
        cells[next] = '#'
        found.push(next)
      }
    }

    done += 1
  }

  found
}

// Returns the drawing with the keeper on each of those cells.
pub fn after_each_walk(drawing: Str) -> List<Text> {
  walkable(drawing).map(to => {
    var cells = copy drawing.bytes
    if to != keeper_of(drawing) { shift(edit cells, keeper_of(drawing), to) }
    cells.utf8_lossy()
  })
}

pub fn after_each_push(drawing: Str) -> List<Text> {
  var results = List<Text>()
  steps = offsets(drawing)
  for from in walkable(drawing) {
    for offset in steps {
      if drawing[from + offset] is '$' | '*' | 'o' | 'O'
          and advance(drawing, from, offset) is some(next) {
        results.push(next)
      }
    }
  }

  results
}

// Makes a level by playing at random, and then putting the marks where the barrels ended up. So it
// can be solved, though most positions that can be reached in it can't.
pub fn solvable_level(seed: u64, width: Size, height: Size, barrel_count: Size) -> Text {
  var rng = random.new(seed)
  var inside: List<u8> = ['@']
  for _ in 0..barrel_count {
    inside.push(if rng.chance(0.5) { '$' } else { 'o' })
  }

  while inside.size < width * height {
    inside.push(if rng.chance(0.15) { '#' } else { ' ' })
  }

  rng.shuffle(edit inside)

  edge = "#".repeat(width + 2)
  start = "{edge}\n{inside.chunks(width).map(row => "#{row.utf8_lossy()}#\n").join("")}{edge}"
  var end = copy start
  for _ in 0..12 { end = rng.choice(after_each_push(end)) else break }

  var cells = copy start.bytes
  for at, symbol in end.bytes {
    if symbol is '$' | 'o' { put(edit cells, at, cells[at], true) }
  }

  cells.utf8_lossy()
}

// Moves one bare mark to a random cell of floor, which often leaves the level with no solution.
pub fn with_a_mark_moved(drawing: Str, seed: u64) -> Text {
  var rng = random.new(seed), cells = copy drawing.bytes
  empty = List.filled_by(cells.size, at => at).filter(at => cells[at] == ' ')
  if cells.find('.') is some(mark) and rng.choice(empty) is some(to) { cells.swap(mark, to) }
  cells.utf8_lossy()
}

// Returns every drawing that pushes lead to, with the fewest that solve it, or none if it's
// hopeless.
pub fn solve_everything(start: Str) -> Map<Text, Int?> {
  var sources = Map<Text, List<Text>>(), pending: List<Text> = [start]
  sources[start] = []
  while pending.pop() is some(drawing) {
    for next in after_each_push(drawing) {
      if not sources.has(next) { pending.push(next) }
      sources.get_or_insert(next, []).push(drawing)
    }
  }

  var fewest = Map<Text, Int?>(), pushes = 0
  var layer = sources.keys().filter(drawing => not drawing.has('$') and not drawing.has('o'))
  while not layer.is_empty() {
    for drawing in replace(edit layer, []) {
      if fewest.has(drawing) { continue }
      fewest[drawing] = pushes
      layer.extend(sources.get(drawing) else panic("never reached"))
    }

    pushes += 1
  }

  for drawing, _ in sources {
    if not fewest.has(drawing) { fewest[drawing] = none }
  }

  fewest
}

pub fn fewest_pushes(drawing: Str) -> Int? {
  solve_everything(drawing).get(drawing) else panic("the start is missing")
}

pub fn is_solved_by(start: Str, moves: Str) -> Bool {
  var drawing: Text = start
  for letter in moves.bytes {
    way = "lurd".find(letter.lower_ascii()) else return false
    (keeper, offset) = (keeper_of(drawing), offsets(drawing)[way])
    if "$*oO".has(drawing[keeper + offset]) != "LURD".has(letter) { return false }
    drawing = advance(drawing, keeper, offset) else return false
  }

  not drawing.has('$') and not drawing.has('o')
}
