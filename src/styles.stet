// The colors and weights of text, by what they mean.
import extra/tui { Style }

pub const muted = Style { dim: true }
pub const matched = Style { color: :cyan, bold: true }
pub const problem = Style { color: :red }
pub const heading = Style { bold: true }
pub const success = Style { color: :green }
