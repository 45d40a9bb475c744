// Edits a generated team on the page, and compares what's shown with a model that knows people by
// their names, where the page knows them by their positions.
import test_tabs { BrowserTab, css }
import ./page_helpers { arrivals, names, open_team }
import ./rules/briefing { News }
import ./rules/helpers { Sketch, live_through }
import ./rules/schedule { TimeOfDay }
import ./rules/team { Link, Person, Team }
import ./rules/weekly { day, hour }
import ./words

with test_tabs

type Step = ask(u8, TimeOfDay) | remove_person(u8) | remove_link(u8) | undo | redo | reload

data NamedLink { from: Text, to: Text, link: Link }
data Drawing { people: List<Person>, links: List<NamedLink>, teller: Text }

data Model {
  now: Drawing,
  past: List<Drawing> = [],
  undone: List<Drawing> = [],
  time: TimeOfDay = 15 * hour,
}

fn Drawing.of(team: Team) -> Drawing {
  links = team.links.map(link => {
    NamedLink { from: team.people[link.from].name, to: team.people[link.to].name, link }
  })

  Drawing { people: team.people, links, teller: team.people[0].name }
}

fn Drawing.position(self, name: Str) -> Size {
  @people.find_where(person => person.name == name) else panic("they're in the team")
}

fn Drawing.team(self) -> Team {
  links = @links.map(it => Link { ..it.link, from: @position(it.from), to: @position(it.to) })
  Team.of(@people, links)
}

fn Model.begin_edit(edit self) {
  @past.push(@now)
  @undone.clear()
}

fn Model.take_step(edit self, tab: BrowserTab, step: Step) {
  match step {
    :ask(pick, time) => {
      (@now.teller, @time) = (@now.people[Int(pick) % @now.people.size].name, time)
      tab.type("Who has the news", @now.teller)
      tab.type("Time the news breaks", words.clock(time))
    }
    :remove_person(pick) => if @now.people.size > 1 {
      @begin_edit()
      gone = @now.people.remove(Int(pick) % @now.people.size).name
      @now.links.retain(link => link.from != gone and link.to != gone)
      if @now.teller == gone { @now.teller = @now.people[0].name }
      tab.click("Edit {gone}")
      tab.click("Remove person")
    }
    :remove_link(pick) => if @now.links.size > 0 {
      @begin_edit()
      at = Int(pick) % @now.links.size
      _ = @now.links.remove(at)
      tab.click(css(".link-button:nth-of-type({at + 1})"))
      tab.click("Remove link")
    }
    :undo => if @past.pop() is some(earlier) {
      @undone.push(replace(edit @now, earlier))
      tab.press_in("Share", "ctrl+z")
      tab.press("escape")
    }
    :redo => if @undone.pop() is some(later) {
      @past.push(replace(edit @now, later))
      tab.press_in("Share", "ctrl+shift+z")
    }
    :reload => {
      self = Model { now: Drawing { ..@now, teller: @now.people[0].name } }
      tab.reload()
    }
  }
}

fn Model.compare(self, tab: BrowserTab) {
  expect names(tab) == @now.people.map(person => person.name)
  expect (tab.is_disabled("Undo"), tab.is_disabled("Redo"))
    == (@past.is_empty(), @undone.is_empty())

  team = @now.team()
  expect tab.count(css(".link-button")) == team.links.size
  for at, link in team.links {
    expect tab.attribute(css(".link-button:nth-of-type({at + 1})"), "aria-label")
      == "Edit the {words.link_name(team, link)}"
  }

  source = @now.position(@now.teller)
  heard = live_through(team, News { source, start: 4 * day + @time - team.people[source].offset })
  var expected = List<Text>()
  for at, person in team.people {
    expected.push(
      "{person.name} {heard[at].map(time => words.moment(time + person.offset)) else "never"}"
    )
  }

  expect arrivals(tab).split_text(", ").list().sorted().join(", ") == expected.sorted().join(", ")
}

test "the page agrees with the model after each edit" (sketch: Sketch, steps: [Step; 8]) {
  set_time_limit(120s)
  team = sketch.team()
  tab = open_team(team)
  var model = Model { now: Drawing.of(team) }
  for step in steps {
    model.take_step(tab, step)
    model.compare(tab)
  }
}
