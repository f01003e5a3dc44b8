// Levels as text: reading a file of them, and drawing a position.
import ./rules { Cellar, Direction, Kind, Point, Position }

// The most rows and columns in a drawing. It keeps a row of floor within one word of a bitboard.
pub const max_side = 64

// The floor is walled in on every side, and there are as many marks as barrels.
pub type Level {
  pub readonly title: Text,
  pub readonly cellar: Cellar,
  pub readonly start: Position,
}

pub table Problem | message: Str {
  unknown_symbol  | "expected one of # . @ + $ * o O - or a space"
  too_large       | "a level can have at most 64 rows and 64 columns"
  no_keeper       | "the level has no keeper"
  second_keeper   | "the level has a second keeper"
  too_few_marks   | "the level has more barrels than marks"
  too_many_marks  | "the level has more marks than barrels"
  gap_in_wall     | "the floor isn't walled in"
}

// The line and column count from 1.
pub data BadLevel { line: Int, column: Int, problem: Problem }

// Reads levels that have blank lines or comments between them. A comment starts with a semicolon,
// and the first of those directly above a level is its title.
pub fn parse(text: Str) -> List<Level> {
  lines = text.trim_prefix("\u{feff}").lines().map(line => line.trim_end())
  var levels = List<Level>(), title = "", at = 0
  while at < lines.size {
    if is_drawing(lines[at]) {
      height = lines[at..].find_where(line => not is_drawing(line)) else (lines.size - at)
      levels.push(parse_level(replace(edit title, ""), lines[at..at + height], at + 1))
      at += height
    } else {
      if lines[at].is_empty() {
        title = ""
      } else if title.is_empty() {
        title = lines[at].trim().trim_prefix(";").trim()
      }

      at += 1
    }
  }

  levels
}

fn is_drawing(line: Str) -> Bool { not line.is_empty() and not line.trim().starts_with(";") }

fn parse_level(take title: Text, rows: [Str], first_line: Int) -> Level {
  var walls = Set<Point>(), marks = Set<Point>(), barrels = Map<Point, Kind>()
  var keepers = List<Point>()
  for row, line in rows {
    for column, symbol in line.bytes {
      point = Point { row, column }
      if row >= max_side or column >= max_side { fail bad_level(first_line, point, :too_large) }
      match symbol {
        '#' => walls.add(point)
        '@' | '+' => keepers.push(point)
        '$' | '*' => barrels[point] = :upright
        'o' | 'O' => barrels[point] = :lying
        ' ' | '-' | '.' => {}
        else => fail bad_level(first_line, point, :unknown_symbol)
      }

      if symbol is '.' | '+' | '*' | 'O' { marks.add(point) }
    }
  }

  corner = Point { row: 0, column: 0 }
  keeper = keepers.first() else fail bad_level(first_line, corner, :no_keeper)
  if keepers.size > 1 { fail bad_level(first_line, keepers[1], :second_keeper) }
  if marks.size < barrels.size { fail bad_level(first_line, corner, :too_few_marks) }
  if marks.size > barrels.size { fail bad_level(first_line, corner, :too_many_marks) }

  floor = find_floor(rows, first_line, keepers + barrels.keys() + marks.keys())
  Level { title, cellar: Cellar { walls, floor, marks }, start: Position { keeper, barrels } }
}

// The floor is every room with something in it. Any other space is outside the cellar.
fn find_floor(rows: [Str], first_line: Int, take pending: List<Point>) -> Set<Point> {
  var floor = Set.of(pending)
  while pending.pop() is some(point) {
    for direction in Direction.all {
      next = point.next(direction)
      symbol =
        rows.get(next.row)?.get(next.column) else fail bad_level(first_line, point, :gap_in_wall)
      if symbol != '#' and not floor.has(next) {
        floor.add(next)
        pending.push(next)
      }
    }
  }

  floor
}

fn bad_level(first_line: Int, point: Point, problem: Problem) -> BadLevel {
  BadLevel { line: first_line + point.row, column: point.column + 1, problem }
}

pub table symbol_for(barrel: Kind?, is_keeper: Bool, is_mark: Bool) -> Char {
  some(:upright) | _     | false => '$'
  some(:upright) | _     | true  => '*'
  some(:lying)   | _     | false => 'o'
  some(:lying)   | _     | true  => 'O'
  none           | true  | false => '@'
  none           | true  | true  => '+'
  none           | false | false => ' '
  none           | false | true  => '.'
}

// Returns the rows of a position's drawing, which can be read back as a level.
pub fn draw(cellar: Cellar, position: Position) -> List<Text> {
  draw_with(
    cellar,
    point => symbol_for(
      position.barrels.get(point),
      point == position.keeper,
      cellar.marks.has(point),
    ),
  )
}

// Draws the walls, and asks for the symbol of each square of floor.
pub fn draw_with(cellar: Cellar, floor_symbol: fn(Point) -> Char) -> List<Text> {
  var widths = List<Int>()
  for wall in cellar.walls {
    widths.grow_to(wall.row + 1, 0)
    widths[wall.row] = max(widths[wall.row], wall.column + 1)
  }

  var rows = List<Text>()
  for row, width in widths {
    var line = ""
    for column in 0..width {
      point = Point { row, column }
      if cellar.floor.has(point) {
        line.push_char(floor_symbol(point))
      } else {
        line.push(if cellar.walls.has(point) { '#' } else { ' ' })
      }
    }

    rows.push(line)
  }

  rows
}
