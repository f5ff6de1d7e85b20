// What a surveyor is told about a fit.
import ./fit { Fit }
import ./loops { Loop }
import ./network { Network }

pub type Report = loops | suspects | moves | residuals | heights

// A position in a report. `rows` are the numbers of its loops, edges or nodes, in order.
pub type Cursor { report: Report, rows: List<Size>, position: Size = 0 } where position <= rows.size

pub fn summary(fit: Fit) -> Text {
  counts = [
    "markers={fit.network.nodes.count(node => node.is_listed)}",
    "observations={fit.network.edges.size}",
    "untied={fit.estimates.count(estimate => estimate is none)}",
    "loops={fit.loops.size}",
    "failing={fit.loops.count(found => not found.closes())}",
    "suspects={fit.residuals.count(residual => residual.is_suspect())}",
    "moves={moved_nodes(fit).size}",
    "sigma0={ratio_text(fit.sigma0)}",
  ]
  counts.join(" ")
}

// Nodes and edges are numbered in the order of their names, so that's how ties are broken.
pub fn Cursor.new(fit: Fit, report: Report) -> Cursor {
  // The preview has a row for just those markers whose published height would change.
  claim if report is :moves {
    every number, node in fit.network.nodes {
      result.rows.has(number) == (fit.estimates[number]?.height != node.published)
    }
  }

  rows = match report {
    :loops => positions(fit.loops).sorted_by(number => -severity(fit.loops[number]))
    :suspects => positions(fit.residuals)
      .filter(edge => fit.residuals[edge].is_suspect())
      .sorted_by(edge => -(fit.residuals[edge].score else panic("a suspect has a score")))
    :moves => moved_nodes(fit).sorted_by(node => rank_of_move(fit, node))
    :residuals => positions(fit.residuals)
    :heights => positions(fit.estimates).filter(node => fit.network.nodes[node].is_listed)
  }

  Cursor { report, rows }
}

fn positions<T>(items: [T]) -> List<Size> { List.filled_by(items.size, i => i) }

fn severity(found: Loop) -> F64 { F64(found.error.abs()) / F64(found.tolerance) }

fn moved_nodes(fit: Fit) -> List<Size> {
  positions(fit.estimates).filter(node => {
    fit.estimates[node]?.height != fit.network.nodes[node].published
  })
}

// Markers that lose their height come first, then those that move furthest, and then those that get
// their first height.
fn rank_of_move(fit: Fit, node: Size) -> (Int, Int) {
  if fit.estimates[node] is none { return (0, 0) }
  if shift_at(fit, node) is some(shift) { (1, -shift.abs()) } else { (2, 0) }
}

fn shift_at(fit: Fit, node: Size) -> Int? {
  (try fit.estimates[node]).height - (try fit.network.nodes[node].published)
}

pub fn Cursor.size(self) -> Size { @rows.size }

// Returns the next rows, which are fewer than `count` only at the end. `fit` has to be the one that
// the cursor was opened on.
pub fn Cursor.fetch(edit self, fit: Fit, count: Size) -> List<Text> {
  lines = @rows[@position..].first_items(count).map(row => match @report {
    :loops => loop_line(fit.network, fit.loops[row])
    :suspects | :residuals => residual_line(fit, row)
    :moves => move_line(fit, row)
    :heights => height_line(fit, row)
  })

  @position += lines.size
  lines
}

fn loop_line(network: Network, found: Loop) -> Text {
  verdict = if found.closes() { "closes" } else { "fails" }
  ends = "{network.nodes[found.start].name} {network.nodes[found.end].name}"
  legs =
    found.legs.map(leg => "{if leg.is_backward { "-" } else { "+" }}{network.edges[leg.edge].id}")
  "{verdict} {found.error} {found.tolerance} {ends} {legs.join(" ")}"
}

fn residual_line(fit: Fit, number: Size) -> Text {
  edge = fit.network.edges[number]
  residual = fit.residuals[number]
  ends = "{fit.network.nodes[edge.from].name} {fit.network.nodes[edge.to].name}"
  "{edge.id} {ends} {residual.amount} {ratio_text(residual.score)}"
}

fn move_line(fit: Fit, number: Size) -> Text {
  node = fit.network.nodes[number]
  heights = "{length_text(node.published)} {length_text(fit.estimates[number]?.height)}"
  "{node.name} {heights} {length_text(shift_at(fit, number))}"
}

fn height_line(fit: Fit, number: Size) -> Text {
  node = fit.network.nodes[number]
  estimate = fit.estimates[number] else return "{node.name} none none untied"
  kind = if node.fixed is not none { "fixed" } else if node.is_kept { "kept" } else { "fitted" }
  "{node.name} {estimate.height} {estimate.sigma} {kind}"
}

fn length_text(length: Int?) -> Text {
  if length is some(known) { "{known}" } else { "none" }
}

fn ratio_text(ratio: F64?) -> Text { ratio?.to_fixed(2) else "none" }
