// A whole moon as bytes, for the shelf and for files. Every number keeps all of its bits.
import bytes
import unicode
import ./file_limits { least_view_radius, most_bytes, most_view_radius, vast }
import ./impact
import ./world { SavedWorld, World }

const first_line = "Rubble moon\n"

pub table Refusal | words: Str {
  too_large       | "It's too large to be a moon."
  not_a_moon      | "It isn't a moon."
  not_whole       | "It isn't a whole moon. It may be cut short or damaged, or from a newer page."
  negative_pile   | "It has a pile of less than nothing."
  wrong_total     | "Its grains don't add up to 300,000."
  bad_spin        | "Its spin is one that no moon can have."
  bad_flight      | "It has a flying grain whose place, speed or look the page can't run with."
  bad_ground      | "Its ground has a value that the page can't run with."
  bad_gravity     | "Its mass or its gravity has a value that the page can't run with."
  bad_scene       | "Its season, clock, view or flashes have a value that the page can't run with."
}

const extension = ".moon"
pub const longest_name = 40

// What to call a moon's file. It's none if the name that was typed is too long.
pub fn name_for(typed: Str) -> Text? {
  name = unicode.trim(typed)
  if name.char_count() > longest_name { return none }
  if name.is_empty() { "Unnamed moon{extension}" } else { "{name}{extension}" }
}

pub fn name_in(file_name: Str) -> Str { file_name.strip_suffix(extension) else file_name }

expect name_for(" Sp1x pk ") == "Sp1x pk.moon"
expect name_for(" \u{3000}") == "Unnamed moon.moon"
expect name_for("🌑".repeat(40)) == "🌑".repeat(40) + ".moon"
expect name_for("o".repeat(41)) is none

pub fn write(world: World) -> List<u8> {
  var contents = concat([first_line])
  bytes.encode_to(world.saved(), edit contents)
  contents
}

pub fn read(contents: [u8]) -> World fails Refusal {
  claim if succeeds { result.hand is none and result.moon.spin.rate.abs() <= 0.9 }

  if contents.size > most_bytes { fail Refusal.too_large }
  rest = contents.strip_prefix(first_line) else fail Refusal.not_a_moon
  saved = bytes.try_decode<SavedWorld>(rest) else fail Refusal.not_whole
  if saved.moon.rubble.piles.any(pile => pile < 0) { fail Refusal.negative_pile }
  restored = World.restore(saved) else fail Refusal.wrong_total
  if fault_in(restored) is some(fault) { fail fault }
  restored
}

// A moon that's written and read again is the same in every part. It can be refused only for its
// size, or for a value that's past the limits.
pub proof fn reads_back(world: World) {
  claim if (some(read(write(world))) catch _ { none }) is some(opened) { opened.is_copy_of(world) }
  claim refusal_of(write(world))
    is not some(:not_a_moon | :not_whole | :negative_pile | :wrong_total)
}

fn refusal_of(contents: [u8]) -> Refusal? {
  _ = read(contents) catch reason { return reason }
  none
}

// Every test here is written so that what isn't a number fails it.
fn fault_in(opened: World) -> Refusal? {
  body = opened.moon
  if not body.spin.is_sound() { return :bad_spin }
  if not body.rubble.flying.is_sound() { return :bad_flight }
  if not body.ground.is_sound() { return :bad_ground }
  if not (0.0 <= body.lately_slid <= vast and 0.0 <= body.lately_shed <= vast) {
    return :bad_ground
  }

  if not (body.mass.is_sound() and body.field.is_sound()) { return :bad_gravity }
  if not (opened.year.is_sound() and impact.are_sound(opened.flashes)) { return :bad_scene }
  if not (0.0 <= opened.time <= vast) { return :bad_scene }
  if not (least_view_radius <= opened.view_radius <= most_view_radius) { return :bad_scene }
  none
}
