// The colours, which mean the same in every view.
import extra/tui { Style }

pub const plain = Style {}
pub const faint = Style { dim: true }
pub const structure = Style { bold: true }
pub const pipe = Style { color: :cyan }
pub const selected = Style { color: :yellow, bold: true }
pub const ground = Style { color: :green }
pub const water_main = Style { color: :magenta, bold: true }
pub const good = Style { color: :green, bold: true }
pub const bad = Style { color: :red, bold: true }
pub const culprit = Style { color: :red, bold: true, reverse: true }
