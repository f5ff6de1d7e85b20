fn is_near(a: F64, b: F64) -> Bool { (a - b).abs() <= 1e-9 * (1.0 + b.abs()) }

test "two measurements of one difference are averaged by their weights" {
  solution = solve(2, [
    Link { from: 0, to: 1, rise: 10.0, weight: 3.0 },
    Link { from: 1, to: 0, rise: -14.0, weight: 1.0 },
  ])
  expect solution.values == [0.0, 11.0]
  expect solution.value_variances == [0.0, 0.25] and solution.link_variances == [0.25, 0.25]
}

test "a precise loop at the end of a very rough line loses no accuracy" {
  solution = solve(4, [
    Link { from: 0, to: 1, rise: 0.0, weight: 1e-12 },
    Link { from: 1, to: 2, rise: 0.0, weight: 1.0 },
    Link { from: 2, to: 3, rise: 3e6, weight: 1.0 },
    Link { from: 3, to: 1, rise: 0.0, weight: 1.0 },
  ])
  expect solution.values[1].abs() < 1e-6
  expect is_near(solution.values[2], -1e6) and is_near(solution.values[3], 1e6)
  expect solution.link_variances[1..].all(variance => is_near(variance, 2.0 / 3.0))
  expect is_near(solution.link_variances[0], 1e12)
}

// The textbook way: the inverse of the normal matrix, with the ground's row and column left at 0.
fn cofactors(size: Size, links: [Link]) -> List<List<F64>> {
  var rows = List.filled(size, List.filled(2 * size, 0.0))
  for link in links {
    for (a, b) in [(link.from, link.to), (link.to, link.from)] {
      rows[a][a] += link.weight
      rows[a][b] -= link.weight
    }
  }

  for i in 1..size { rows[i][size + i] = 1.0 }
  for i in 1..size {
    pivot = rows[i][i]
    rows[i] = rows[i].map(x => x / pivot)
    for other in 1..size {
      if other == i { continue }
      factor = rows[other][i]
      for column in 0..2 * size { rows[other][column] -= factor * rows[i][column] }
    }
  }

  rows.map(row => copy row[size..])
}

type Small = Int where 0 <= it < 9

test "the solution is that of the normal equations" (extra: List<(Small, Small, i8, Small)>) {
  var links = List.filled_by(8, i => Link { from: i / 2, to: i + 1, rise: F64(i), weight: 1.0 })
  for (from, to, rise, weight) in extra {
    links.push(Link { from, to, rise: F64(rise), weight: F64(weight + 1) })
  }

  solution = solve(9, links)
  q = cofactors(9, links)
  for node in 0..9 {
    var value = 0.0
    for link in links {
      value += (q[node][link.to] - q[node][link.from]) * link.weight * link.rise
    }

    expect is_near(solution.values[node], value)
    expect is_near(solution.value_variances[node], q[node][node])
  }

  for i, link in links {
    variance = q[link.from][link.from] + q[link.to][link.to] - 2.0 * q[link.from][link.to]
    expect is_near(solution.link_variances[i], variance)
  }
}
