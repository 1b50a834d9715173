// The styles that the screens share. Nothing is shown by color alone.
import extra/tui { Run, Style }

pub const plain = Style {}
pub const strong = Style { bold: true }
pub const muted = Style { dim: true }
pub const accent = Style { color: :yellow, bold: true }
pub const good = Style { color: :green, bold: true }
pub const bad = Style { color: :red, bold: true }
pub const key_cap = Style { color: :cyan, bold: true }

pub fn run(text: Str, style: Style = plain) -> Run { Run { text, style } }
