// Every color that's printed.
import ./coloring { Color }

pub const dark = "#2b2118"  // words, check boxes and the outline of a cord
pub const rule = "#b9b0a4"
pub const ring = "#0b7a3e"

pub const rope = "#e9c893"    // a cord that isn't for coloring
pub const moving = "#1f9d8a"  // the piece of cord that a move shifts
pub const patch = "#cdeee8"   // the face that it moves across

// For a gray photocopy or a color-blind reader, these are at least 50 apart in lightness. Theirs
// are about 63, 137, 198 and 255.
pub table strand(color: Color?) -> Str {
  :blue   => "#1b3f9e"
  :red    => "#f0604d"
  :yellow => "#f0d500"
  none    => "#ffffff"
}
