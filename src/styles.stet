// What each color means. Nothing is told by color alone.
import extra/tui { Style }

pub const plain = Style {}
pub const muted = Style { dim: true }
pub const selected = Style { reverse: true }
pub const changed = Style { color: :cyan, bold: true }
pub const good = Style { color: :green }
pub const warning = Style { color: :yellow }
pub const bad = Style { color: :red }
pub const estimated = Style { color: :magenta }

pub fn of_figure(figure: Str) -> Style {
  if figure.contains("~") { estimated } else { plain }
}
