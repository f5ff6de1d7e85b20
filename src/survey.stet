// The values that surveyors send. Each one's range is part of its type, so it's checked once, where
// it's read from a request or from the disk. All lengths are whole micrometers.

const max_name_size = 32
const max_rise = 10_000_000_000  // 10 km
const max_sigma = 1_000_000      // 1 m

// An error is put down to chance if it's within this many standard deviations.
pub const allowed_sigmas = 3

pub type Height = Int where -max_rise <= it <= max_rise
pub type Rise = Int where -max_rise <= it <= max_rise
pub type Sigma = Int where 1 <= it <= max_sigma

// How many sections a LOOSEN reaches from its marker.
pub const max_radius = 1_000
pub type Radius = Int where 0 <= it <= max_radius

pub type Name = Text where is_name(it)

// The sort of fit that's asked for. `without` is a plain one that leaves out that marker's hold.
pub type Method = plain | local | without(Name)

pub fn Method.leaves_out(self, name: Name) -> Bool { self is :without(marker) and marker == name }

// `to` was measured to be `rise` above `from`, with a standard deviation of `sigma`.
pub data Observation { from: Name, to: Name, rise: Rise, sigma: Sigma } where from != to

// `marker` has to be one of its ends.
pub fn Observation.other_end(self, marker: Name) -> Name {
  claim if marker == @from { result == @to } else { result == @from }

  if @from == marker { @to } else { @from }
}

pub spec fn Observation.touches(self, marker: Name) -> Bool { @from == marker or @to == marker }

fn is_name(text: Str) -> Bool {
  1 <= text.size <= max_name_size
    and text.bytes.all(c => c is 'a'..='z' | 'A'..='Z' | '0'..='9' | '-' | '_' | '.' | '/')
}
