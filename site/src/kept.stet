// The moons that this browser keeps. Each is a file under a key of its own, which is never used
// again, so no tab can overwrite another's, or delete one in place of another.
import browser
import page
import ./moon_file

pub const prefix = "moon/"
pub const room = 12

pub data Kept { key key: Text, name: Text, file: File }
pub type Keeping = kept | shelf_full | refused

// The newest is first. This is none if the browser won't let the page see its storage.
pub fn all() -> List<Kept>? {
  files = try await Storage.files(prefix)
  files
    .map(((key, file)) => Kept { key, name: moon_file.name_in(Files.name(file)), file })
    .reversed()
}

// What's done under a lock can give no result, so it leaves that here.
var outcome = Keeping.refused

// Tabs take turns, or two could each take the last place.
pub fn add(file: File) -> Keeping {
  _ = await navigator.locks.request(prefix, _ => { @outcome = await add_alone(file) }) catch _ {
    return :refused
  }

  @outcome
}

fn add_alone(file: File) -> Keeping {
  // It removes nothing, stores only while there's room, and says that it's kept only if it is.
  claim before Storage.set_file(_, stored) {
    stored is not none and last all returned some(listed) and listed.size < 12
  }

  claim (result is :kept) == (Storage.set_file returned true)

  others = await all() else return :refused
  if others.size >= room { return :shelf_full }
  key = key_after(others.map(other => other.key), page.uuid())
  if await Storage.set_file(key, file) { :kept } else { :refused }
}

// Keys sort by a count, since the clock can go backward.
fn key_after(keys: [Text], unique: Str) -> Text {
  newest = keys.filter_map(key => count_in(key)).max() else 0
  "{prefix}{(Int(newest) + 1).zero_pad(10)} {unique}"
}

fn count_in(key: Str) -> u32? {
  u32.of(try (try key.strip_prefix(prefix)).cut(' ').0.to_int())
}

expect key_after([], "a") == "moon/0000000001 a"
expect key_after(["moon/0000000009 z", "moon/odd", "moon/0000000002 y"], "a") == "moon/0000000010 a"

// Returns false if the browser refused.
pub fn delete(key: Str) -> Bool { await Storage.set_file(key, none) }
