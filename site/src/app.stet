import widgets/toasts
import widgets/tooltips
import ./state/board
import ./state/keys
import ./views/group_editor { GroupEditor }
import ./views/help { Help }
import ./views/journey { Journey }
import ./views/link_editor { LinkEditor }
import ./views/person_editor { PersonEditor }
import ./views/question { Question }
import ./views/stage { StagePanel }
import ./views/suggestions { Suggestions }
import ./views/toolbar { Toolbar }
import ./views/week { WeekPanel }

view Page() {
  <div class="app" on.keydown={keys.press(event)}>
    <header class="masthead">
      <h1>"News Across Time Zones"</h1>
      <Toolbar/>
    </header>
    <main>
      if board.is_unreadable {
        <p class="alert warning">"Your saved team couldn’t be read, so this is an example."</p>
      }
      <Question/>
      <StagePanel/>
      <aside class.editing={board.selection != :nothing}><SidePanel/></aside>
      <WeekPanel/>
      <Suggestions/>
    </main>
    <Help/>
    <toasts.ToastList/>
    <tooltips.Tooltips/>
  </div>
}

view SidePanel() {
  if board.selection is :person(at) and board.team.people.get(at) is some(person) {
    <PersonEditor key={at} at={at} person={person}/>
  } else if board.selection is :link(at) and board.team.links.get(at) is some(link) {
    <LinkEditor key={at} at={at} link={link}/>
  } else if board.selection is :group(at) and board.team.groups.get(at) is some(group) {
    <GroupEditor key={at} at={at} group={group}/>
  } else {
    <Journey/>
  }
}
