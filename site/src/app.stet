import ./views/journey { Journey }
import ./views/question { Question }
import ./views/stage { StagePanel }

view Page() {
  <div class="app">
    <header class="masthead">
      <h1>"News Across Time Zones"</h1>
    </header>
    <main>
      <Question/>
      <StagePanel/>
      <aside><Journey/></aside>
    </main>
  </div>
}
