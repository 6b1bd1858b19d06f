// What's true for a few frames in a row.
data Spell { tool: Tool, has_gravel: Bool, waits: Bool, frames: u8, frame_ms: u8 }

test "in any pour a wording lasts a second, and a wait is told of within one" (
  spells: List<Spell>,
) {
  var hint = Hint(), now = Clock.monotonic(), shown_for = 1s
  var waiting_since: MonotonicTime? = none
  for spell in spells {
    for _ in 0..spell.frames {
      gap = Duration.from_ms(spell.frame_ms)
      now += gap
      shown_for += gap
      waiting_since = if spell.waits { waiting_since else now } else { none }
      before = hint.wording
      hint.update(spell.tool, spell.has_gravel, if spell.waits { :waiting } else { :pouring }, now)
      if hint.wording != before { expect replace(edit shown_for, 0s) >= 1s }
      if waiting_since is some(start) and now - start >= 1s { expect hint.wording == :sky_full }
    }
  }

  hint.update(:pour, true, :not_pouring, now)
  expect hint.wording == :pour
}
