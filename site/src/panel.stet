// A dialog with a heading and a way out.
import icons { Icon }
import widgets/dialog

pub view Panel(title: Str, is_wide: Bool = false, on.close, children: view()) {
  <dialog.Dialog
    class={if is_wide { "panel wide-panel" } else { "panel" }}
    aria-label={title}
    on.close={on.close()}
  >
    <div class="heading">
      <h2>{title}</h2>
      <button class="ghost icon" aria-label="Close" on.click={on.close()}>
        <Icon name={icons.x}/>
      </button>
    </div>
    children()
  </dialog.Dialog>
}
