// The panel of links, and of a group's new member, that would help.
import icons { Icon }
import ../rules/advice { Suggestion }
import ../state/board
import ../state/edits
import ../state/what_if { Finding }
import ../words
import ./kind_icon { KindIcon }
import ./link_ends { LinkEnds }

pub view Suggestions() {
  <section class="panel suggestions">
    <header>
      <h2>"One more link"</h2>
      if not what_if.is_current { <small class="muted">"Looking…"</small> }
    </header>
    <div class="segmented" role="group" aria-label="Whose news to speed up">
      <button aria-pressed={not what_if.is_for_anyone} on.click={what_if.search_for_anyone(false)}>
        <span>"For {board.teller.name}’s news"</span>
      </button>
      <button aria-pressed={what_if.is_for_anyone} on.click={what_if.search_for_anyone(true)}>
        "For anyone’s"
      </button>
    </div>
    if what_if.finding is some(found) {
      <ul class.stale={not what_if.is_current}>
        for suggestion in found.advice.suggestions key suggestion.sort() {
          <Card found={found} suggestion={suggestion}/>
        }
      </ul>
      if found.team.people.size == 1 {
        <p class="muted">"Once there are two people, the most useful links will be here."</p>
      } else if found.advice.suggestions.is_empty() {
        <p class="muted">"No single link would get this news to everyone any sooner."</p>
      }
    }
  </section>
}

view Card(found: Finding, suggestion: Suggestion) {
  live proposal = suggestion.proposal
  live is_shown = what_if.previewed == suggestion
  live is_change = @proposal is :changed_link(_, _)
  live name = match @proposal {
    :new_link(link) | :changed_link(link, _) => words.link_name(found.team, link)
    :new_member(group, person) => words.member_name(found.team, group, person)
  }

  (advice, before, after) = (found.advice, found.advice.today, suggestion.score)

  <li class.shown={@is_shown}>
    <button
      class="plain title"
      aria-label="Preview the {@name}"
      aria-pressed={@is_shown}
      on.click={what_if.preview(suggestion.sort())}
    >
      match @proposal {
        :new_link(link) | :changed_link(link, _) => {
          <KindIcon kind={link.kind}/>
          <span>"A {link.kind.label}, " <b><LinkEnds team={found.team} link={link}/></b></span>
        }
        :new_member(group, person) => {
          <Icon name={icons.users}/>
          <span>
            "Add "
            <b>{found.team.people[person].name}</b>
            " to "
            <b>{found.team.groups[group].name}</b>
          </span>
        }
      }
    </button>
    // The next suggestion soon takes this one's place, so a double click mustn't add that too.
    <button
      class="small add"
      class.primary={@is_shown}
      aria-label={if @is_change { "Change to the {@name}" } else { "Add the {@name}" }}
      disabled={not what_if.is_current}
      on.click={if event.click_count < 2 { edits.take_advice(suggestion) }}
    >
      if @is_change { "Change" } else { "Add" }
    </button>
    if @proposal is :changed_link(_, change) {
      <small class="changes">"Changes their {found.team.links[change.at].kind.label}"</small>
    }
    if @proposal is :new_link(link) | :changed_link(link, _) and link.kind == :meeting {
      <small>"{words.hours(link.meets)} for {found.team.people[link.from].name}"</small>
    }
    if after.missed < before.missed {
      <Gain
        label={if advice.sources.size == 1 { "People never reached" } else { "Missing routes" }}
        before="{before.missed}"
        after="{after.missed}"
      />
    } else {
      <Gain
        label="Worst wait"
        before={words.length(before.worst)}
        after={words.length(after.worst)}
      />
      <Gain
        label="Average"
        before={words.length(advice.average(before))}
        after={words.length(advice.average(after))}
      />
    }
  </li>
}

view Gain(label: Str, before: Str, after: Str) {
  <small class="gain">
    <span>"{label} "</span>
    <span>
      if before == after { "still {before}" } else { "{before} → " <b class="success">{after}</b> }
    </span>
  </small>
}
