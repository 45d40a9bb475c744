import test_tabs { css, open_tab }
import ./page_helpers { names, open_team }
import ./rules/group { Group }
import ./rules/helpers { group_of }
import ./rules/team { Person, Spot }

with test_tabs

test "a stand-in name makes way in the field, and stays if nothing is typed" {
  people = [
    Person { name: "Colleague 2", spot: Spot { x: 0, y: 0 } },
    Person { name: "Colleague in Lima", spot: Spot { x: 1000, y: 0 } },
  ]

  groups = [
    Group { ..group_of("Group 1", :chat, [0]), spot: Spot { x: 0, y: 1000 } },
    Group { ..group_of("Group leads", :chat, [1]), spot: Spot { x: 1000, y: 1000 } },
  ]

  tab = open_team(Team.of(people, [], groups: groups))
  for (editor, shown) in [
    ("Edit Colleague 2", ""),
    ("Edit Colleague in Lima", ""),
    ("Edit the group Group 1", ""),
    ("Edit the group Group leads", "Group leads"),
  ] {
    tab.click(editor)
    tab.focus("Name")
    expect tab.value("Name") == shown
    tab.click("Done")
  }

  expect names(tab) == ["Colleague 2", "Colleague in Lima"]
  expect tab.texts(css(".hub")) == ["Group 1", "Group leads"]
}

test "a stand-in name counts on past any that's taken" {
  tab = open_tab("/")
  for control in ["Add person", "Add person", "Edit Colleague 9", "Remove person", "Add person"] {
    tab.click(control)
  }

  expect names(tab)[8..] == ["Colleague 10", "Colleague 11"]
  for control in ["Add group", "Add group", "Edit the group Group 1", "Remove group", "Add group"] {
    tab.click(control)
  }

  expect tab.texts(css(".hub")) == ["Group 2", "Group 3"]
}
