// What a surveyor is told about a fit.
import ./fit { Fit }

pub fn summary(fit: Fit) -> Text {
  counts = [
    "markers={fit.network.nodes.size}",
    "observations={fit.network.edges.size}",
    "untied={fit.estimates.count(estimate => estimate is none)}",
    "loops={fit.loops.size}",
    "failing={fit.loops.count(found => not found.closes())}",
    "suspects={fit.residuals.count(residual => residual.is_suspect())}",
    "sigma0={ratio_text(fit.sigma0)}",
  ]
  counts.join(" ")
}

fn ratio_text(ratio: F64?) -> Text { ratio?.to_fixed(2) else "none" }
