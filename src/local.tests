import ./fit { Fit }
import ./samples { network_of }
import ./steps { steps_for }
import ./survey { Height, Rise, Sigma }

// A published line of markers, whose first is fixed.
fn line_of(size: Size) -> Network {
  sections = List<(Size, Size, Rise, Sigma)>.filled_by(size - 1, i => (i, i + 1, 0, 1))
  var line = network_of([some(Height(0))] + List.filled(size - 1, none), sections)
  for edit node in line.nodes { node.published = 0 }
  line
}

test "the largest LOOSEN reaches just 1,000 sections, whatever smaller ones are in its way" {
  loosened = Map<Name, Radius>.of_pairs([("M1001", 0), ("M1002", 1_000), ("M1500", 3)])
  for number, node in narrow(line_of(2_010), Changes { loosened }).nodes {
    expect node.is_kept == (number == 1 or number > 2_002)
    expect node.is_listed == (1 <= number <= 2_003)
  }
}

test "thousands of LOOSENs that overlap add little to a fit's work" {
  line = line_of(5_000)

  // Radii that grow or shrink along the line could make a search go over it again for each.
  slope = each(0, 2, -2)
  var changes = Changes {}
  for number, node in line.nodes {
    changes.loosened[node.name] = (max_radius + slope * number).floor_mod(max_radius + 1)
  }

  local_steps = steps_for(() => { expect Fit(narrow(line, changes)).loops.is_empty() })
  plain_steps = steps_for(() => { expect Fit(line).loops.is_empty() })
  expect 2 * local_steps < 3 * plain_steps
}
