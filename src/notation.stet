// Moves as text: l, u, r and d for a step, and their capitals for a push.
import ./rules { Direction, Move }

pub data BadLetter { letter: Char }

// The letter that README.md gives for a move.
spec fn letter_for(move: Move) -> u8 {
  match move.direction {
    :left => if move.is_push { 'L' } else { 'l' }
    :up => if move.is_push { 'U' } else { 'u' }
    :right => if move.is_push { 'R' } else { 'r' }
    :down => if move.is_push { 'D' } else { 'd' }
  }
}

pub spec fn letters_for(moves: [Move]) -> [u8] { moves.map(letter_for) }

fn letter_of(move: Move) -> Char {
  claim Int(result) == letter_for(move)

  initial = move.direction.name[0]
  Char(if move.is_push { initial.upper_ascii() } else { initial })
}

pub fn format(moves: [Move]) -> Text {
  claim result.bytes == letters_for(moves)

  var text = ""
  for move in moves { text.push_char(letter_of(move)) }

  text
}

// Whitespace is ignored.
pub fn parse(text: Str) -> List<Move> {
  var moves = List<Move>()
  for letter in text.chars {
    if letter.is_space() { continue }
    direction: Direction = match letter.lower_ascii() {
      'l' => :left
      'u' => :up
      'r' => :right
      'd' => :down
      else => fail BadLetter { letter }
    }

    moves.push(Move { direction, is_push: letter != letter.lower_ascii() })
  }

  moves
}

expect parse("u R")
  == [Move { direction: :up, is_push: false }, Move { direction: :right, is_push: true }]

expect parse("lx") fails BadLetter { letter: 'x' }

test "moves read back as they were written" (moves: List<Move>) {
  expect parse(format(moves)) == moves
}
