// Why spaces around a bar change nothing. None of this is compiled.

part of scoring

// `spaced` is `tight` with a space on each side of the bar at this place.
spec fn is_spaced_at(spaced: [Char], tight: [Char], bar: Int) -> Bool {
  0 < bar < tight.size - 1
    and spaced.size == tight.size + 2
    and tight[bar] == '|'
    and spaced[bar] == ' '
    and spaced[bar + 1] == '|'
    and spaced[bar + 2] == ' '
    and not tight[bar - 1].is_space()
    and tight[bar - 1] is not '|' | '\\'
    and not tight[bar + 1].is_space()
    and tight[bar + 1] != '|'
    and (every at in 0..bar { spaced[at] == tight[at] })
    and (every at in bar + 1..tight.size { spaced[at + 2] == tight[at] })
    and (every at in bar + 3..spaced.size { spaced[at] == tight[at - 2] })
}

proof fn kept_alike(spaced: [Char], tight: [Char], bar: Int, end: Int) {
  spec moved = if end > bar { end + 2 } else { end }

  require is_spaced_at(spaced, tight, bar), 0 <= end <= tight.size
  decreases end

  claim is_escaped(spaced, moved) == is_escaped(tight, end)
  claim kept_before(spaced, moved) == kept_before(tight, end)

  if end > 0 {
    kept_alike(spaced, tight, bar, end - 1)
    if end <= bar {
      prove every other: Int {
        is_layout_of(spaced, end - 1, other) == is_layout_of(tight, end - 1, other)
      }

      prove is_layout(spaced, end - 1) == is_layout(tight, end - 1)
    } else if end == bar + 1 {
      prove is_layout_of(spaced, bar, bar + 1) and is_layout_of(spaced, bar + 2, bar + 1)
    } else {
      prove every other: Int {
        is_layout_of(spaced, end + 1, other) == is_layout_of(tight, end - 1, other - 2)
      }

      prove is_layout(spaced, end + 1) == is_layout(tight, end - 1)
    }
  }
}
