// The text styles that the views share.
import extra/tui { Style }

pub const bold = Style { bold: true }
pub const dim = Style { dim: true }
pub const heading = Style { color: :cyan, bold: true }
pub const warning = Style { color: :yellow, bold: true }
