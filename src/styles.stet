// The styles that the screens share.
import extra/tui { Style }
import ./attempt { Stars, max_stars }

pub const plain = Style {}
pub const muted = Style { dim: true }
pub const gold = Style { color: :yellow, bold: true }
pub const good = Style { color: :green, bold: true }
pub const bad = Style { color: :red, bold: true }
pub const chain = Style { color: :cyan }
pub const bag = Style { color: :numbered(208) }

pub fn star_row(stars: Stars) -> Text { "★".repeat(stars) + "☆".repeat(max_stars - stars) }
