// Backups, and starting afresh. Each replacement is a step that can be undone.
import browser
import icons { Icon }
import uploads { FileButton }
import widgets/dialog
import widgets/menus { Popover }
import widgets/toasts
import ./desk
import ./dialogs { WithdrawQuestion }
import ./editions
import ./rules/backup
import ./rules/office { Office }
import ./sample

action replace_office(question: Text, replacement: Office) {
  skip if running

  menus.close_popover()
  detail = "This replaces all the vendors, pitches, hours and past weeks that are here now."
  if await dialog.confirm(question, detail: detail, accept: "Replace", is_destructive: true) {
    desk.replace_office(replacement)
  }
}

action open_backup(file: File) {
  queue if running

  text = await Files.read_text(file)
  if backup.parse_file(text else "") is some(saved) {
    replace_office("Open this backup?", saved)
  } else {
    toasts.show("That file isn't a backup that this page can read.", kind: :error)
  }
}

fn download_backup() {
  text = backup.write(editions.for_backup(desk.office))
  Files.download(File([text], "pitch-week-{desk.office.monday}.json"))
  menus.close_popover()
}

fn download_unreadable(text: Str) {
  Files.download(File([text], "pitch-week-unreadable.json"))
  menus.close_popover()
}

fn start_empty() {
  replace_office("Start with an empty board?", Office { monday: desk.coming_monday })
}

pub view OfficeMenu() {
  <Popover
    class="ghost icon"
    aria-label="Backups"
    data-tip="Backups"
    popup_label="Backups and starting afresh"
  >
    view label() { <Icon name={icons.archive}/> }
    <div class="choices">
      <p class="hint">
        "Everything is kept in this browser only, so download a backup now and then."
      </p>
      <button on.click={download_backup()}>"Download a backup"</button>
      <FileButton
        accept=".json"
        multiple={false}
        on.files={for file in value { open_backup(file) }}
      >
        "Open a backup"
      </FileButton>
      <SetAside/>
      <button class="ghost" on.click={start_empty()}>"Start an empty board"</button>
      <button
        class="ghost"
        on.click={replace_office("Load the sample town?", sample.town(desk.coming_monday))}
      >
        "Load the sample town"
      </button>
    </div>
  </Popover>
  if replace_office.running {
    <WithdrawQuestion about={()} on.close={replace_office.stop()}/>
  }
}

// This is drawn afresh each time that the menu opens, so it finds what any tab has set aside.
view SetAside() {
  var texts = desk.texts_set_aside()

  for at, text in @texts key at {
    <button on.click={download_unreadable(text)}>
      "Download unreadable data"
      if @texts.size > 1 { " ({at + 1} of {@texts.size})" }
    </button>
  }
}

pub view OfficeNotice() {
  if desk.is_unreadable { <DamagedSaveWarning/> } else if desk.office.is_sample { <SampleNotice/> }
}

view DamagedSaveWarning() {
  <p class="alert danger" role="alert">
    <span>
      if desk.has_own_office {
        "What was saved in this browser can't be read. This tab still has your office, so download a backup before reloading. "
      } else {
        "What was saved in this browser can't be read, so this is the sample town. Open a backup if you have one. "
      }
      <button
        class="link"
        on.click={if desk.unreadable_text() is some(text) { download_unreadable(text) }}
      >
        "Download what was saved"
      </button>
    </span>
  </p>
}

view SampleNotice() {
  <p class="hint">
    "This is a made-up town to try things on. "
    <button class="link" on.click={start_empty()}>"Start your own"</button>
  </p>
}
