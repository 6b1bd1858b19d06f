// The dialog in which moons are kept, downloaded and opened.
import icons { Icon }
import uploads
import widgets/dialog
import ./controls
import ./moon_file { Refusal }
import ./world { World }

// This is none if the browser can't read the file at all.
fn moon_in(file: File) -> World? fails Refusal {
  // A file can be far larger than the page's memory, and one byte too many is enough to refuse it.
  moon_file.read(try await Files.read_bytes(Files.slice(file, 0, moon_file.largest + 1)))
}

pub view Shelf() {
  var name = ""
  var notice = ""

  // This is none if the name is too long, or the shelf has closed.
  fn present_file() -> File? {
    @notice = ""
    await until controls.present is not none or not controls.is_shelf_open
    file_name = moon_file.name_for(@name) else {
      @notice = "A name can have up to {moon_file.longest_name} characters."
      return none
    }

    Files.from_bytes(file_name, "application/octet-stream", moon_file.write(try controls.present))
  }

  action download_present() {
    skip if running

    Files.download(await present_file() else return)
  }

  action open_file(file: File) {
    restart if running

    @notice = ""
    refused = "“{Files.name(file)}” wasn't opened."
    found = await moon_in(file) catch refusal {
      @notice = "{refused} {refusal.words}"
      return
    }

    opened = found else {
      @notice = "{refused} The browser couldn't read it."
      return
    }

    if controls.is_shelf_open { controls.open_moon(opened) }
  }

  <dialog.Dialog class="shelf" aria-label="The shelf" on.close={controls.close_shelf()}>
    <header>
      <h2 tabindex="-1" autofocus={not controls.was_opened_by_key}>"The shelf"</h2>
      <uploads.FileButton
        class="ghost"
        multiple={false}
        on.files={for file in value { open_file(file) }}
      >
        <Icon name={icons.folder_open}/>"Open a file"
      </uploads.FileButton>
      <button class="ghost icon" aria-label="Close" on.click={controls.close_shelf()}>
        <Icon name={icons.x}/>
      </button>
    </header>
    <div class="present">
      <input
        aria-label="Name"
        placeholder="Name the present moon"
        autocomplete="off"
        autofocus={controls.was_opened_by_key}
        value={edit @name}
      />
      <button type="button" aria-label="Download the present moon" on.click={download_present()}>
        "Download"
      </button>
    </div>
    <p class="notice" role="status">{@notice}</p>
  </dialog.Dialog>
}
