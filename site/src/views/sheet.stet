import widgets/dialog

// A sheet of paper to read and then put down.
pub view Sheet(title: Str, on.close, children: view()) {
  <dialog.Dialog class="paper light" aria-label={title} on.close={on.close()}>
    <h2 tabindex="-1" autofocus>{title}</h2>
    children()
    <footer><button on.click={on.close()}>"Close"</button></footer>
  </dialog.Dialog>
}
