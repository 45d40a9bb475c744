// Edits a generated team on the page, and compares what's shown with a model that knows people by
// their names, where the page knows them by their positions.
import json
import test_tabs { BrowserTab, css }
import ./geometry { free_spot }
import ./page_helpers { arrivals, names, open_team, saved_team }
import ./rules/briefing { News }
import ./rules/group { Group, Role }
import ./rules/helpers { Sketch, live_through }
import ./rules/schedule { TimeOfDay }
import ./rules/team { Link, Person, Spot, Team }
import ./rules/weekly { day, hour }
import ./words

with test_tabs

type Step =
  | ask(u8, TimeOfDay)
  | remove_person(u8)
  | remove_link(u8)
  | tick(u8, u8)
  | remove_group(u8)
  | undo
  | redo
  | reload
  | elsewhere(u8, Edit)

// What another tab does to one person.
type Edit = remove | rename | move(Spot) | add_colleague

data NamedLink { from: Text, to: Text, link: Link }

// A meeting's `meets` is kept in UTC here, so a change of host can't move it. A chat's or a
// channel's is kept as it reads.
data NamedGroup { roles: Map<Text, Role>, host: Text, group: Group }

data Drawing {
  people: List<Person>,
  links: List<NamedLink>,
  groups: List<NamedGroup>,
  teller: Text,
}

data Model {
  now: Drawing,
  past: List<Drawing> = [],
  undone: List<Drawing> = [],
  time: TimeOfDay = 15 * hour,
}

fn Drawing.of(team: Team) -> Drawing {
  people = List.filled_by(team.people.size, at => Person {
    ..team.people[at],
    spot: Spot { x: at * 100, y: 500 },
  })

  links = team.links.map(link => {
    NamedLink { from: team.people[link.from].name, to: team.people[link.to].name, link }
  })

  groups = team.groups.map(group => NamedGroup {
    roles: Map.of(group.members.map((at, role) => (people[at].name, role)), pair => pair),
    host: people[group.host].name,
    group,
  })

  Drawing { people, links, groups, teller: team.people[0].name }
}

fn Drawing.position(self, name: Str) -> Size {
  @people.find_where(person => person.name == name) else panic("they're in the team")
}

fn Drawing.team(self) -> Team {
  links = @links.map(it => Link { ..it.link, from: @position(it.from), to: @position(it.to) })
  groups = @groups.map(it => Group {
    ..it.group,
    members: Map.of(it.roles.map((name, role) => (@position(name), role)), pair => pair),
    host: @position(it.host),
    meets: if it.group.kind == :meeting {
      it.group.meets.on_other_clock(0, @people[@position(it.host)].offset)
    } else {
      it.group.meets
    },
  })

  Team.of(@people, links, groups: groups)
}

fn NamedGroup.leave(edit self, people: [Person], gone: Str) {
  _ = @roles.swap_remove(gone)
  if @host == gone and people.first_where(person => @roles.has(person.name)) is some(first) {
    @host = first.name
  }
}

fn Drawing.remove(edit self, at: Size) {
  gone = @people.remove(at).name
  @links.retain(link => link.from != gone and link.to != gone)
  for edit group in @groups { group.leave(@people, gone) }
  @groups.retain(group => group.roles.size > 0)
  if @teller == gone { @teller = @people[0].name }
}

fn Drawing.rename(edit self, at: Size, name: Str) {
  was = replace(edit @people[at].name, name)
  if @teller == was { @teller = name }
  for edit link in @links {
    if link.from == was { link.from = name }
    if link.to == was { link.to = name }
  }

  for edit group in @groups {
    if group.roles.swap_remove(was) is some(role) { group.roles[name] = role }
    if group.host == was { group.host = name }
  }
}

fn Model.begin_edit(edit self) {
  @past.push(@now)
  @undone.clear()
}

fn Model.take_step(edit self, tab: BrowserTab, step: Step) {
  match step {
    :ask(pick, time) => {
      (@now.teller, @time) = (@now.people[Int(pick) % @now.people.size].name, time)
      tab.type("Who has the news", @now.teller)
      tab.type("Time the news breaks", words.clock(time))
    }
    :remove_person(pick) => if @now.people.size > 1 {
      @begin_edit()
      at = Int(pick) % @now.people.size
      tab.click("Edit {@now.people[at].name}")
      tab.click("Remove person")
      @now.remove(at)
    }
    :remove_link(pick) => if @now.links.size > 0 {
      @begin_edit()
      at = Int(pick) % @now.links.size
      _ = @now.links.remove(at)
      tab.click(css(".link-button:nth-of-type({at + 1})"))
      tab.click("Remove link")
    }
    :tick(which, who) => if @now.groups.size > 0 {
      (at, name) = (Int(which) % @now.groups.size, @now.people[Int(who) % @now.people.size].name)
      if @now.groups[at].roles.keys() == [name] { return }
      @begin_edit()
      edit named = @now.groups[at]
      if named.roles.has(name) {
        named.leave(@now.people, name)
      } else {
        named.roles[name] = :speaks
      }

      tab.click("Edit the group {named.group.name}")
      tab.click("{name} is a member")
      tab.click("Done")
    }
    :remove_group(pick) => if @now.groups.size > 0 {
      @begin_edit()
      tab.click("Edit the group {@now.groups.remove(Int(pick) % @now.groups.size).group.name}")
      tab.click("Remove group")
    }
    :undo => if @past.pop() is some(earlier) {
      @undone.push(replace(edit @now, earlier))
      tab.press_in("Share", "ctrl+z")
      tab.press("escape")
    }
    :redo => if @undone.pop() is some(later) {
      @past.push(replace(edit @now, later))
      tab.press_in("Share", "ctrl+shift+z")
    }
    :reload => {
      self = Model { now: Drawing { ..@now, teller: @now.people[0].name } }
      tab.reload()
    }
    :elsewhere(pick, change) => {
      (at, before) = (Int(pick) % @now.people.size, @now.team())
      new_name = "{@now.people.map(person => person.name).max() else ""}+"
      match change {
        :remove => if @now.people.size > 1 { @now.remove(at) }
        :rename => @now.rename(at, new_name)
        :move(spot) => @now.people[at].spot = spot
        :add_colleague => @now.people.push(Person { name: new_name, spot: free_spot(before) })
      }

      if @now.team() == before { return }
      self = Model { now: @now, time: @time }
      tab.store(:local, "team", json.encode(@now.team()))
    }
  }
}

fn Model.compare(self, tab: BrowserTab) {
  expect names(tab) == @now.people.map(person => person.name)
  expect (tab.is_disabled("Undo"), tab.is_disabled("Redo"))
    == (@past.is_empty(), @undone.is_empty())

  team = @now.team()
  expect saved_team(tab) == team
  expect tab.texts(css(".hub")) == team.groups.map(group => group.name)
  expect tab.count(css(".link-button")) == team.links.size
  for at, link in team.links {
    expect tab.attribute(css(".link-button:nth-of-type({at + 1})"), "aria-label")
      == "Edit the {words.link_name(team, link)}"
  }

  source = @now.position(@now.teller)
  start = 4 * day + @time - team.people[source].offset
  heard = live_through(team, News { source, start })
  var expected = List<Text>()
  for at, person in team.people {
    when =
      heard[at].map(time => words.moment(time + person.offset) + words.whole_weeks(time - start))
    expected.push("{person.name} {when else "never"}")
  }

  expect arrivals(tab).split_text(", ").list().sorted().join(", ") == expected.sorted().join(", ")
}

test "the page agrees with the model after each edit" (sketch: Sketch, steps: [Step; 8]) {
  set_time_limit(120s)
  var model = Model { now: Drawing.of(sketch.team()) }
  tab = open_team(model.now.team())
  for step in steps {
    model.take_step(tab, step)
    model.compare(tab)
  }
}
