// Puts a label's figures into the report's words.
import ./content { Spellings }
import ./label { Label, group_name }

pub fn fibers(figures: Label, spellings: Spellings) -> Text {
  named = if figures.grouping is some(grouping) { grouping.named } else { figures.fibers }
  var parts = named.map(fiber => figure_text(fiber.percent, spellings[fiber.key]))
  if figures.unknown > 0 { parts.push(figure_text(figures.unknown, "unknown fiber")) }
  if figures.grouping is some(grouping) { parts.push(figure_text(grouping.others, group_name)) }
  parts.join(", ")
}

fn figure_text(percent: Int, name: Str) -> Text {
  if percent == 0 { "<1% {name}" } else { "{percent}% {name}" }
}

// Returns none if no fiber is unknown, or if all of it is.
pub fn ranges(figures: Label, spellings: Spellings) -> Text? {
  if figures.unknown == 0 or figures.fibers.is_empty() { return none }
  figures.fibers
    .map(fiber => "{spellings[fiber.key]} {tenths_text(fiber.low)}-{tenths_text(fiber.high)}%")
    .join(", ")
}

fn tenths_text(tenths: Int) -> Text {
  if tenths % 10 == 0 { "{tenths / 10}" } else { "{tenths / 10}.{tenths % 10}" }
}

pub fn recycled(figures: Label) -> Text {
  if figures.recycled_at_most == figures.recycled {
    "{figures.recycled}%"
  } else {
    "at least {figures.recycled}% (at most {figures.recycled_at_most}%)"
  }
}
