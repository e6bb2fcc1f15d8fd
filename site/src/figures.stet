// How the screens write their numbers and names.
import ../../share/scoring { parts_per_win }

pub fn signed(number: Int) -> Text {
  if number > 0 { "+{number}" } else if number < 0 { "−{-number}" } else { "0" }
}

pub fn length(minutes: Int) -> Text {
  (hours, rest) = (minutes / 60, minutes % 60)
  if hours == 0 { "{rest} min" } else if rest == 0 { "{hours} h" } else { "{hours} h {rest} min" }
}

expect [length(45), length(120), length(135)] == ["45 min", "2 h", "2 h 15 min"]

fn hundredths(win_parts: Int) -> Int { (win_parts.abs() * 100 + parts_per_win / 2) / parts_per_win }

// Writes a number of wins to two places, without its sign.
pub fn wins(parts: Int) -> Text {
  "{hundredths(parts) / 100}.{(hundredths(parts) % 100).zero_pad(2)}"
}

pub fn names(people: [Text]) -> Text {
  last = people.last() else return ""
  if people.size == 1 { last } else { "{people[..people.size - 1].join(", ")} and {last}" }
}

expect names(["Ann", "Bo", "Cy"]) == "Ann, Bo and Cy"

// A member may have a guest's name, so a guest is never named without a label.
pub fn labeled(name: Str, is_guest: Bool) -> Text {
  if is_guest { "{name} (guest)" } else { name }
}

pub view GuestBadge() { " " <span class="badge">"Guest"</span> }

pub view PlayerName(name: Str, is_guest: Bool) {
  {name}
  if is_guest { <GuestBadge/> }
}

// How many more wins someone has than their tables' sizes predict.
pub view Surplus(parts: Int) {
  if hundredths(parts) == 0 {
    "0.00"
  } else if parts > 0 {
    <span class="success">"+{wins(parts)}"</span>
  } else {
    <span class="danger">"−{wins(parts)}"</span>
  }
}

pub view Points(of: Int) {
  <span class="points" class.success={of > 0} class.danger={of < 0}>{signed(of)}</span>
}

// The first three ranks get a medal's color.
pub view Rank(of: Int, may_have_medal: Bool = true) {
  <span class="rank rank-{of}" class.medal={may_have_medal and of <= 3}>"{of}"</span>
}
