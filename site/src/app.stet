import ./views/journey { Journey }
import ./views/question { Question }

view Page() {
  <div class="app">
    <header class="masthead">
      <h1>"News Across Time Zones"</h1>
    </header>
    <main>
      <Question/>
      <aside><Journey/></aside>
    </main>
  </div>
}
