// How the screens write their numbers.

pub fn signed(number: Int) -> Text {
  if number > 0 { "+{number}" } else if number < 0 { "−{-number}" } else { "0" }
}

pub fn length(minutes: Int) -> Text {
  (hours, rest) = (minutes / 60, minutes % 60)
  if hours == 0 { "{rest} min" } else if rest == 0 { "{hours} h" } else { "{hours} h {rest} min" }
}

expect [length(45), length(120), length(135)] == ["45 min", "2 h", "2 h 15 min"]

pub view Points(of: Int) {
  <span class="points" class.success={of > 0} class.danger={of < 0}>{signed(of)}</span>
}

// The first three ranks get a medal's color.
pub view Rank(of: Int) { <span class="rank rank-{of}">"{of}"</span> }
