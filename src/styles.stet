// The styles that more than one part of the screen uses.
import extra/tui { Style }

pub const title = Style { color: :cyan, bold: true }
pub const muted = Style { dim: true }
pub const notice = Style { color: :yellow }
pub const locked = Style { color: :black, background: :yellow, underline: true }
