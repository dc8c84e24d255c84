// How well text stands out in xterm's default palette, for tests.
import colors { ColorSupport }
import extra/tui { Color, Frame, Run, Style }

const first_sixteen: [u32; 16] = [
  0x000000, 0xcd0000, 0x00cd00, 0xcdcd00, 0x0000ee, 0xcd00cd, 0x00cdcd, 0xe5e5e5, 0x7f7f7f,
  0xff0000, 0x00ff00, 0xffff00, 0x5c5cff, 0xff00ff, 0x00ffff, 0xffffff,
]

const cube_levels = [0, 95, 135, 175, 215, 255]

const named: [Color; 8] = [:black, :red, :green, :yellow, :blue, :magenta, :cyan, :white]

fn number_of(color: Color) -> Int {
  if color is :numbered(number) { return number }
  named.find(color) else panic("{color} isn't in the palette")
}

// The color's red, green and blue.
fn channels(number: Int) -> List<Int> {
  if number < 16 {
    return [16, 8, 0].map(shift => (Int(first_sixteen[number]) >> shift) & 255)
  }

  if number < 232 {
    return [36, 6, 1].map(step => cube_levels[(number - 16) / step % 6])
  }

  List.filled(3, 8 + 10 * (number - 232))
}

fn luminance(number: Int) -> F64 {
  light = channels(number).map(channel => colors.srgb_to_linear(F64(channel) / 255.0))
  0.2126 * light[0] + 0.7152 * light[1] + 0.0722 * light[2]
}

// The contrast ratio, as WCAG defines it.
fn ratio(a: Int, b: Int) -> F64 {
  (max(luminance(a), luminance(b)) + 0.05) / (min(luminance(a), luminance(b)) + 0.05)
}

test "ratios that were measured by hand come out the same" {
  (a, b, expected) = each((0, 15, "21.0"), (6, 14, "1.6"), (3, 14, "1.4"), (203, 60, "2.0"))
  expect ratio(a, b).to_fixed(1) == expected
}

// xterm brightens the first eight colors in bold text, and some terminals don't, so both count.
pub fn inks(style: Style) -> List<Int> {
  number = number_of(style.color)
  if style.bold and number < 8 { [number, number + 8] } else { [number] }
}

pub fn contrast(style: Style) -> F64 {
  inks(style).map(ink => ratio(ink, number_of(style.background))).min() else panic("it has an ink")
}

// The frame's text and styles, as a terminal with these colors gets them.
pub fn runs_shown(frame: Frame, palette: ColorSupport) -> List<Run> {
  frame.runs().flat_map(row => {
    var terminal = tui.Pane.new(80, 1, 0)
    _ = terminal.push(tui.format_runs(row, palette))
    terminal.row(0)
  })
}
