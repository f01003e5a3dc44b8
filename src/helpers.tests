import ./levels { Level }

pub fn level_of(drawing: Str) -> Level {
  [level] = levels.parse(drawing) else panic("expected one level")
  level
}
