// A whole moon as bytes, for the shelf and for files. Every number keeps all of its bits.
import bytes
import ./world { SavedWorld, World }

const first_line = "Rubble moon\n"

pub table Refusal | words: Str {
  not_a_moon      | "It isn't a moon."
  not_whole       | "It isn't a whole moon. It may be cut short or damaged, or from a newer page."
  negative_pile   | "It has a pile of less than nothing."
  wrong_total     | "Its grains don't add up to 300,000."
}

pub fn write(world: World) -> List<u8> {
  var contents = concat([first_line])
  bytes.encode_to(world.saved(), edit contents)
  contents
}

pub fn read(contents: [u8]) -> World fails Refusal {
  rest = contents.strip_prefix(first_line) else fail Refusal.not_a_moon
  saved = bytes.try_decode<SavedWorld>(rest) else fail Refusal.not_whole
  if saved.moon.rubble.piles.any(pile => pile < 0) { fail Refusal.negative_pile }
  World.restore(saved) else fail Refusal.wrong_total
}
