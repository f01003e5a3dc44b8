import /src/helpers { level_of, plan_of }

test "two barrels can divide a floor that neither does alone" {
  plan = plan_of(level_of("#####\n#@* #\n# * #\n#####").cellar)
  areas = Areas(plan)
  (left, below, right) = (plan.cell(0), plan.cell(3), plan.cell(2))
  expect areas.around(1, 1, left) == areas.around(1, 1, right)
  expect areas.around(1, 4, left) != areas.around(1, 4, right)
  expect areas.around(1, 4, left) == areas.around(4, 1, below)
  expect areas.spots[areas.around(4, 1, right)] == (1, 4)
}
