// A dialog that looks like a page from the museum's archive.
import icons { Icon }
import widgets/dialog

// A `full` folio fills the window, and leaves the scrolling to what's in it.
pub type Extent = narrow | wide | full

pub view Folio(title: Str, on.close, children: view(), extent: Extent = :narrow) {
  <dialog.Dialog class="folio light is-{extent.name}" aria-label={title} on.close={on.close()}>
    <header>
      <h2>{title}</h2>
      <button class="ghost icon" aria-label="Close" on.click={on.close()}>
        <Icon name={icons.x}/>
      </button>
    </header>
    children()
  </dialog.Dialog>
}
