// The rules, in the words of someone who uses the page.

pub view Help() {
  <footer class="help">
    <div>
      <h2>"How news passes"</h2>
      <p>
        "A live chat works whenever both people do, and a meeting only while it’s on as well. "
        "A note is left the moment its writer knows, and is read in its reader’s hours. "
        "A group does the same between all its members, and its notes are a channel."
      </p>
    </div>
    <div>
      <h2>"The best case"</h2>
      <p>
        "Everyone passes news on at the first chance, so each time is the earliest possible, to "
        "the minute. Adding a link, a group or a member never makes anyone hear later."
      </p>
    </div>
    <div>
      <h2>"Your own team"</h2>
      <p>
        "Edit this one, or start afresh under Teams. It’s saved in this browser. Clocks are fixed "
        "offsets from UTC, so change them when summer time begins or ends."
      </p>
    </div>
  </footer>
}
