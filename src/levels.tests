const every_symbol = "  #####\n###+$.#\n# *oO #\n#######"
const tiny = "#####\n#@$.#\n#####"

test "each symbol is read, and drawn again as it was" {
  [level] = parse(every_symbol) else panic("expected one level")
  expect level.start.keeper == Point { row: 1, column: 3 }
  expect level.start.barrels.values() == [:upright, :upright, :lying, :lying]
  expect level.cellar.marks.size == 4 and level.cellar.floor.size == 8
  expect draw(level.cellar, level.start).join("\n") == every_symbol
}

test "the first comment directly above a level is its title" {
  text = "; A file\n\n; One\n; more\n{tiny}\n;Two\n{tiny}\n  \n{tiny}\n; The end"
  expect parse(text).map(level => level.title) == ["One", "Two", ""]
}

test "a file from Windows is read like any other" {
  expect parse("\u{feff}" + tiny.replace("\n", " \r\n")) == parse(tiny)
}

test "a mistake is reported with its place in the file" {
  expect parse("{tiny}\n\n####\n#@x#") fails BadLevel {
    line: 6,
    column: 3,
    problem: :unknown_symbol,
  }

  expect parse("####\n#$.#\n####") fails BadLevel { line: 1, column: 1, problem: :no_keeper }
  expect parse("####\n#@@#\n####") fails BadLevel { line: 2, column: 3, problem: :second_keeper }
  expect parse("####\n#@o#\n####") fails BadLevel { problem: :too_few_marks, .. }
  expect parse("####\n#@.#\n####") fails BadLevel { problem: :too_many_marks, .. }
  expect parse("####\n#@-#\n##") fails BadLevel { line: 2, column: 3, problem: :gap_in_wall }
  expect parse("###\n#@#*\n###") fails BadLevel { line: 2, column: 4, problem: :gap_in_wall }
  expect parse("#".repeat(65)) fails BadLevel { line: 1, column: 65, problem: :too_large }
  expect parse("#\n".repeat(65)) fails BadLevel { line: 65, column: 1, problem: :too_large }
}

test "a damaged level is either refused or walled in" (place: u8, byte: u8?) {
  var bytes = copy every_symbol.bytes
  at = Int(place) % bytes.size
  if byte is some(damage) { bytes[at] = damage } else { bytes.truncate(at) }
  for level in (parse(bytes.utf8_lossy()) catch _ { return }) {
    for point in level.cellar.floor {
      for direction in Direction.all {
        next = point.next(direction)
        expect level.cellar.floor.has(next) != level.cellar.walls.has(next)
      }
    }
  }
}
