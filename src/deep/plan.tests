import /src/helpers { level_of, plan_of }
import /src/model

fn fits(width: Size, height: Size, barrel_count: Size) -> Bool {
  edge = "#".repeat(width + 2)
  inside = "@{"*".repeat(barrel_count)}".pad_end(width * height)
  rows = inside.bytes.chunks(width).map(row => "#{row.utf8_lossy()}#\n")
  Plan.of(level_of("{edge}\n{rows.join("")}{edge}").cellar) is not none
}

test "a level has a plan if it fits either way up" {
  expect fits(31, 8, 2) and fits(8, 31, 16) and fits(17, 15, 2)
  expect not fits(32, 2, 2) and not fits(16, 16, 2) and not fits(18, 15, 2)
  expect not fits(8, 8, 1) and not fits(8, 8, 17)
}

test "spots, cells and points name the same squares" (seed: u64) {
  (width, height) = each((17, 4), (4, 17))
  cellar = level_of(model.solvable_level(seed, width, height, 3)).cellar
  plan = plan_of(cellar)
  expect Set.of(plan.points) == cellar.floor
  for spot in 0..plan.points.size { expect plan.spot(plan.cell(u8(spot))) == spot }
  expect Set.of(List.filled_by(3, lane => plan.points[plan.spot(plan.mark(lane))])) == cellar.marks
  expect Grid.only(plan.mark(1)).has_each(plan.marks)[..3] == [0, 1, 0]
}
