// The frame that a person's, a link's and a group's editors share.
import ../state/board

// `board.open_editor` finds it by its id.
pub view Editor(label: Str, heading: view(), children: view()) {
  <section class="panel" id="editor" tabindex="-1" aria-label={label}>
    <header>
      <h2>heading()</h2>
      <button class="small" on.click={board.select(:nothing)}>"Done"</button>
    </header>
    children()
  </section>
}
