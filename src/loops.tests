import ./forest { Forest }
import ./samples { network_of }
import ./survey { Height, Rise, Sigma }

fn loops_of(network: Network) -> List<Loop> { find_loops(network, Forest(network).order) }

test "a loop's error is the sum of its rises, each with the sign of its direction" {
  [found] = loops_of(
    network_of([none, none, none], [(0, 1, 500, 2), (1, 2, 300, 3), (0, 2, 790, 6)])
  ) else panic("a triangle has one loop")
  expect found.legs.map(leg => (leg.edge, leg.is_backward)) == [(1, false), (2, true), (0, false)]
  expect found.start == found.end and found.error == 10 and found.tolerance == 21
}

test "a loop closes up to exactly three sigmas, in either direction" {
  for (rise, closes) in [(15, true), (16, false), (-15, true), (-16, false)] {
    loops = loops_of(network_of([none, none], [(0, 1, 0, 3), (0, 1, rise, 4)]))
    expect loops.map(found => found.closes()) == [closes]
  }
}

test "a line between two fixed markers is closed by their heights" {
  [line] = loops_of(network_of([1_000, none, 1_800], [(0, 1, 500, 1), (1, 2, 307, 1)]))
    else panic("there's one line")
  expect line.start == 0 and line.end == 2 and line.error == 7
}

test "a wrong hold doesn't spoil a loop that passes through it" {
  loops = loops_of(network_of([0, 999, none], [(0, 1, 5, 1), (1, 2, 5, 1), (2, 0, -10, 1)]))
  expect loops.map(found => (found.start == found.end, found.error)) == [(false, -994), (true, 0)]
}

test "a grid's loops are its squares, and a bad observation spoils the two beside it" {
  var edges = List<(Size, Size, Rise, Sigma)>()
  for node in 0..36 {
    if node % 6 > 0 {
      edges.push((node - 1, node, if node == 15 { 99 } else { 0 }, 1))
    }

    if node >= 6 { edges.push((node - 6, node, 0, 1)) }
  }

  loops = loops_of(network_of(List.filled(36, none), edges))
  expect loops.size == 25 and loops.all(found => found.legs.size == 4)
  expect loops.count(found => not found.closes()) == 2
}

test "a blunder anywhere in the precise releveling of a rough grid is in a loop that fails" {
  var sections = List<(Size, Size)>()
  for node in 0..36 {
    if node % 6 > 0 { sections.push((node - 1, node)) }
    if node >= 6 { sections.push((node - 6, node)) }
  }

  bad = each(0..60)
  var edges = List<(Size, Size, Rise, Sigma)>()
  for (from, to) in sections { edges.push((from, to, 0, 4_000)) }
  for i, (from, to) in sections {
    edges.push((to, from, if i == bad { 5_000 } else { 0 }, 300))
  }

  loops = loops_of(network_of([some(Height(0))] + List.filled(35, none), edges))
  expect loops.any(found => not found.closes() and found.legs.any(leg => leg.edge == 60 + bad))
}

test "among many runs between two benchmarks, a bad one spoils at most two loops" {
  (bad, far_end) = (each(0..40), each(none, some(Height(0))))
  var edges = List<(Size, Size, Rise, Sigma)>()
  for run in 0..40 {
    (first, second) = (2 + 2 * run, 3 + 2 * run)
    edges.extend([(0, first, 0, 1), (second, 1, 0, 1)])
    edges.push((first, second, if run == bad { 99 } else { 0 }, 1))
  }

  loops = loops_of(network_of([some(Height(0)), far_end] + List.filled(80, none), edges))
  expect loops.all(found => found.legs.size <= 6)
  expect 1 <= loops.count(found => not found.closes()) <= 2
}
