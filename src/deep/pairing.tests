import random
import /src/assignment { Assignment }

fn random_costs(edit rng: random.Rng, count: Int, most: Int) -> Costs {
  by_mark(k => if k >= count or rng.chance(0.2) { far } else { i16(rng.below(most + 1)) })
}

// Returns the plain search's answer, or `far` if there's no pairing.
fn plain_total(rows: [Costs]) -> Int {
  var costs = List<u32>(), assignment = Assignment(rows.size)
  for row in rows { costs.append(row[..rows.size].map(cost => u32(cost))) }
  for i in 0..rows.size { assignment.add_row(costs, i * rows.size) }
  min(assignment.total, far)
}

test "it agrees with the plain pairing, through a series of changes" (
  count: BarrelCount,
  seed: u64,
) {
  var rng = random.new(seed), pairing = Pairing(count), rests = [[i16(0); 16]; 16]
  most = each(2, 9, Int(max_cost))
  indifferent = pairing.indifferent()
  pairing.reset(_ => indifferent)
  for turn in 0..2 * count {
    (barrel, costs) = (turn % count, random_costs(edit rng, count, most))
    pairing.find_rests(edit rests)
    is_paired = pairing.replace(barrel, costs)
    expected = plain_total(pairing.costs[..count])
    expect min(least_sum(costs, rests[barrel]), far) == expected
    expect is_paired == (expected < far)
    if not is_paired { return }

    expect pairing.total == expected and Set.of(pairing.marks[..count]).size == count
    expect List.filled_by(count, b => Int(pairing.costs[b][pairing.marks[b]])).sum() == expected
  }

  (before, other) = (pairing.costs[0], random_costs(edit rng, count, most))
  _ = pairing.raise(0, by_mark(k => max(before[k], other[k])))
  expect min(pairing.total, far) == plain_total(pairing.costs[..count])
}

test "sixteen barrels at the highest cost still have a pairing" {
  var pairing = Pairing(16), rests = [[i16(0); 16]; 16]
  pairing.reset(_ => [0; 16])
  for barrel in 0..16 { expect pairing.replace(barrel, [max_cost; 16]) }
  pairing.find_rests(edit rests)
  expect pairing.total == 16 * max_cost and rests == [[15 * max_cost; 16]; 16]
}
