// Works out how text looks on a terminal, whose own background may be dark or light.
import extra/tui { Color, Style }

// The terminal's own colors, from 0 for black to 1 for white.
pub table Theme | ink: F64 | paper: F64 {
  dark          | 1.0      | 0.0
  light         | 0.0      | 1.0
}

// How bright a color is, by xterm's palette and WCAG's formula.
fn luminance(color: Color, usual: F64) -> F64 {
  levels = [0, 95, 135, 175, 215, 255]
  rgb = match color {
    :usual => return usual
    :yellow => [205, 205, 0]
    :numbered(n) if n >= 232 => [8 + 10 * (Int(n) - 232); 3]
    :numbered(n) if n >= 16 => [
      levels[(n - 16) / 36],
      levels[(n - 16) / 6 % 6],
      levels[(n - 16) % 6],
    ]
    else => panic("this color isn't in the palette here")
  }

  linear = rgb.map(level => ((F64(level) / 255.0 + 0.055) / 1.055).pow(2.4))
  0.2126 * linear[0] + 0.7152 * linear[1] + 0.0722 * linear[2]
}

// WCAG's least contrast for ordinary text.
pub const easy_to_read = 4.5

// From 1, for text that can't be seen, to 21. Reversing a style swaps its two colors, which leaves
// the contrast as it was.
pub fn contrast(style: Style, theme: Theme) -> F64 {
  (ink, paper) = (luminance(style.color, theme.ink), luminance(style.background, theme.paper))
  (max(ink, paper) + 0.05) / (min(ink, paper) + 0.05)
}
