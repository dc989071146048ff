// A dialog that looks like a sheet from the museum's archive.
import icons { Icon }
import widgets/dialog

pub view Folio(title: Str, on.close, children: view(), is_wide: Bool = false) {
  <dialog.Dialog
    class={if is_wide { "folio light wide" } else { "folio light" }}
    aria-label={title}
    on.close={on.close()}
  >
    <header>
      <h2>{title}</h2>
      <button class="ghost icon" aria-label="Close" on.click={on.close()}>
        <Icon name={icons.x}/>
      </button>
    </header>
    children()
  </dialog.Dialog>
}
