// Switches between chains, and makes, copies, downloads, opens and deletes them.
import browser
import icons { Icon }
import widgets/dialog
import widgets/menus { MenuItem }
import widgets/toasts
import ../desk
import ../model/chain { Chain }
import ../model/chain_file
import ./forms

// A new key replaces the file field, so that the same file can be chosen again.
var files_read = 0

pub view ChainMenu() {
  <menus.Menu class="chain-menu">
    view label() {
      <span class="chain-name">{desk.chain.name}</span><Icon name={icons.chevron_down}/>
    }
    for matter in desk.matters {
      <menus.RadioItem checked={matter.id == desk.matter.id} on.click={desk.open(matter.id)}>
        {matter.chain.name}
      </menus.RadioItem>
    }
    <hr/>
    <MenuItem on.click={start_chain()}><Icon name={icons.plus}/>"Start a new chain"</MenuItem>
    <MenuItem on.click={duplicate()}>
      <Icon name={icons.files}/>"Make a copy to try things on"
    </MenuItem>
    <MenuItem on.click={download()}><Icon name={icons.download}/>"Download as a file"</MenuItem>
    <MenuItem on.click={Window.click_match("#chain-file", 0)}>
      <Icon name={icons.folder_open}/>"Open a file"
    </MenuItem>
    <hr/>
    <MenuItem on.click={delete()}><Icon name={icons.trash_2}/>"Delete this chain"</MenuItem>
  </menus.Menu>
  <input
    type="file"
    id="chain-file"
    class="sr-only"
    tabindex="-1"
    aria-label="Chain file"
    accept=".json"
    key={@files_read}
    on.change={for file in event.files { open_file(file) }}
  />
}

fn start_chain() {
  desk.add(desk.blank_chain())
  forms.open(:chain)
}

fn duplicate() {
  desk.add(Chain { ..desk.chain, name: "{desk.chain.name} (copy)" })
}

fn download() {
  Files.download(File([chain_file.write(desk.chain)], "{desk.chain.name}.json"))
}

action open_file(file: File) {
  queue if running

  if await Files.read_text(file) is some(text) and chain_file.read(text) is some(opened) {
    desk.add(opened)
  } else {
    toasts.show("That isn’t a chain that was downloaded from this page.", kind: :error)
  }

  @files_read += 1
}

action delete() {
  skip if running

  id = desk.matter.id
  question = "Delete “{desk.chain.name}”?"
  if await dialog.confirm(
    question,
    detail: "This can’t be undone.",
    accept: "Delete",
    is_destructive: true,
  ) {
    desk.delete(id)
  }
}
