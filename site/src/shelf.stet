// The dialog in which moons are kept, downloaded and opened.
import browser
import icons { Icon }
import storage
import uploads
import widgets/dialog
import ./file_limits
import ./kept { Kept }
import ./moon { Moon }
import ./moon_file { Refusal }
import ./portrait
import ./press
import ./reading { day_length }
import ./requests
import ./shield
import ./slider
import ./world { World }

// While the shelf is open, the moon stands still. `present_world` is a copy of it, from the next
// frame on.
pub var is_open = false
var present_world: World? = none

// A name is typed at once only after K, since on a phone that would bring up a keyboard.
var was_opened_by_key = false

pub fn open(by_key: Bool) {
  press.let_go()
  slider.forget_thumb()
  (@is_open, @was_opened_by_key) = (true, by_key)
}

fn close() { (@is_open, @present_world) = (false, none) }

// The page calls this once it has passed on every request, so any press is over.
pub fn follow(world: World) {
  if @is_open and @present_world is none { @present_world = world }
}

// A file takes a while to read, and closing the shelf meanwhile calls it off.
fn bring_back(take world: World) {
  if not @is_open { return }
  close()
  requests.ask(:open(world))
}

// What the shelf shows of a kept moon.
data Label { on_moon: Int, rate: F64, pixels: List<u8> }

fn Label.of(body: Moon) -> Label {
  Label {
    on_moon: body.rubble.census().on_moon,
    rate: body.spin.rate,
    pixels: portrait.paint(body),
  }
}

type Preview = pending | unreadable | ready(Label)

// These are by key. Kept moons never change, so each is read once.
var previews = Map<Text, Preview>()

// This is none if the browser can't read the file at all.
fn moon_in(file: File) -> World? fails Refusal {
  // A file can be far larger than the page's memory, and one byte too many is enough to refuse it.
  moon_file.read(try await Files.read_bytes(Files.slice(file, 0, file_limits.most_bytes + 1)))
}

fn kept_world(kept_moon: Kept) -> World? {
  await moon_in(kept_moon.file) catch _ { none }
}

pub view Shelf() {
  var name = ""
  var notice = ""
  var kept_moons: List<Kept>? = none
  var changes = 0
  live other_tabs = storage.watch(kept.prefix, on.outside_change: @changes += 1)

  task list_moons {
    restart on @changes

    listed = await kept.all() else {
      @notice = "This browser won't let the page see its shelf."
      return
    }

    @kept_moons = copy listed
    @previews.retain((key, _) => listed.any(kept_moon => kept_moon.key == key))
    for kept_moon in listed {
      if @previews.has(kept_moon.key) { continue }
      found = await kept_world(kept_moon)
      @previews[kept_moon.key] = if found is some(world) {
        :ready(Label.of(world.moon))
      } else {
        :unreadable
      }
    }
  }

  // This is none if the name is too long, or the shelf has closed.
  fn present_file() -> File? {
    @notice = ""
    await until @present_world is not none or not @is_open
    file_name = moon_file.name_for(@name) else {
      @notice = "A name can have up to {moon_file.longest_name} characters."
      return none
    }

    Files.from_bytes(file_name, "application/octet-stream", moon_file.write(try @present_world))
  }

  action keep() {
    skip if running

    file = await present_file() else return
    @notice = match await kept.add(file) {
      :kept => "Kept “{moon_file.name_in(Files.name(file))}”."
      :shelf_full => "The shelf is full, with {kept.room} moons. Delete one, or download this one."
      :refused => "This browser won't store any more. You can still download this moon."
    }

    @changes += 1
  }

  action open_kept(kept_moon: Kept) {
    restart if running

    found = await kept_world(kept_moon) else {
      @previews[kept_moon.key] = :unreadable
      return
    }

    bring_back(found)
  }

  action delete(kept_moon: Kept) {
    skip if running

    question = "Delete “{kept_moon.name}”?"
    if not await dialog.confirm(
      question,
      "Undo can't bring it back.",
      accept: "Delete",
      is_destructive: true,
    ) {
      return
    }

    @notice = if await kept.delete(kept_moon.key) { "" } else { "This browser wouldn't delete it." }
    @changes += 1
  }

  action download_present() {
    skip if running

    Files.download(await present_file() else return)
  }

  action open_file(file: File) {
    restart if running

    @notice = ""
    refused = "“{Files.name(file)}” wasn't opened."
    found = await moon_in(file) catch refusal {
      @notice = "{refused} {refusal.words}"
      return
    }

    opened = found else {
      @notice = "{refused} The browser couldn't read it."
      return
    }

    bring_back(opened)
  }

  <dialog.Dialog
    class="shelf"
    aria-label="The shelf"
    on.pointerdown={shield.raise(event)}
    on.close={close()}
  >
    <header>
      <h2 tabindex="-1" autofocus={not @was_opened_by_key}>"The shelf"</h2>
      <uploads.FileButton
        class="ghost"
        multiple={false}
        on.files={for file in value { open_file(file) }}
      >
        <Icon name={icons.folder_open}/>"Open a file"
      </uploads.FileButton>
      <button class="ghost icon" aria-label="Close" on.click={close()}>
        <Icon name={icons.x}/>
      </button>
    </header>
    <form class="present" on.submit={keep()}>
      <input
        aria-label="Name"
        placeholder="Name this moon"
        autocomplete="off"
        autofocus={@was_opened_by_key}
        value={edit @name}
      />
      <button class="primary">"Keep"</button>
      <button type="button" aria-label="Download the present moon" on.click={download_present()}>
        "Download"
      </button>
    </form>
    <p class="notice" role="status">{@notice}</p>
    if @kept_moons is some(kept_moons) {
      if kept_moons.is_empty() { <p class="muted">"No moons are kept here yet."</p> }
      <ul aria-label="Kept moons" tabindex="-1">
        for kept_moon in kept_moons {
          <Row kept_moon={kept_moon} on.open={open_kept(kept_moon)} on.delete={delete(kept_moon)}/>
        }
      </ul>
    }
  </dialog.Dialog>
  <dialog.ConfirmDialog/>
}

view Row(kept_moon: Kept, on.open, on.delete) {
  name = kept_moon.name
  preview = copy (@previews.get(kept_moon.key) else Preview.pending)

  <li>
    <div class="portrait">
      if preview is :ready(label) { <Portrait name={name} pixels={label.pixels}/> }
    </div>
    <div class="words">
      <strong>{name}</strong>
      match preview {
        :pending => <small>"Reading…"</small>
        :unreadable => <small class="danger">"This moon can't be read."</small>
        :ready(label) => {
          <small>"{label.on_moon.with_commas()} grains on the moon"</small>
          <small>"One day: {day_length(label.rate)}"</small>
        }
      }
    </div>
    <div class="buttons">
      <button aria-label="Open {name}" disabled={preview is :unreadable} on.click={on.open()}>
        "Open"
      </button>
      <button class="ghost" aria-label="Download {name}" on.click={Files.download(kept_moon.file)}>
        "Download"
      </button>
      <button class="ghost" aria-label="Delete {name}" on.click={on.delete()}>"Delete"</button>
    </div>
  </li>
}

view Portrait(name: Str, pixels: [u8]) {
  <canvas
    width={portrait.side}
    height={portrait.side}
    role="img"
    aria-label="The shape of {name}"
    on.mount={
      picture = ImageData(Uint8ClampedArray(pixels), portrait.side, portrait.side)
      if element.get_context("2d") is some(pen) { pen.put_image_data(picture, 0, 0) }
    }
  ></canvas>
}
