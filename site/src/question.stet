// A question that follows the page's data while it's open, or has a field. `dialog.confirm` does
// neither.
import widgets/dialog

// The caller's `on.submit` hears the answer.
pub view Question(
  title: Str,
  accept: Str,
  is_destructive: Bool = false,
  on.close,
  children: view(),
  ...form,
) {
  <dialog.Dialog aria-label={title} on.close={on.close()}>
    <form ...>
      <h2>{title}</h2>
      children()
      <footer>
        <button type="button" on.click={on.close()}>"Cancel"</button>
        <button class={if is_destructive { "danger" } else { "primary" }}>
          {accept}
        </button>
      </footer>
    </form>
  </dialog.Dialog>
}
