# News Across Time Zones

This page is for the lead of a team that's scattered round the world. You draw who briefs whom, by
meetings, live chats and notes. It shows how long news takes to reach everybody, depending on when it
breaks, and which one new link would help most.

## Running it

It's a web page with no server, written in Stet. Stet's pages are experimental, and this one has only
been tried in Chromium.

    stet run --watch    # serves it at http://127.0.0.1:8080
    stet test
    stet prove
    stet release        # writes the site to site/dist

### An example

1. Open the page. On a first visit it shows the team Five continents, and the sentence at the top gives
   Maya the news on Friday at 15:00. Everyone knows 3d 10h later, which is Tuesday 18:00 for Kenji.
2. Look at the weekly strip, below the diagram. Maya's worst time to start is Wednesday at 14:00, which
   takes 4d 11h, and her average is 2d 2h 35m.
3. Under *One more link*, press *Add* on the note Maya → Priya. Everyone now knows 3d 9h later, which is
   Tuesday 09:00 for Amara. Maya's worst wait is 3d 10h, and her average is 1d 16h 8m.

### Your own team

1. Choose *Teams* and *Start a new team*, and press *Add person* for each colleague. Press a person to
   set their clock and their working week.
2. To link two people, drag the **+** of one to the other, or press the **+** and then the other person.
   Press the link to make it a meeting, a live chat or a note, going one way or both.
3. Press *Add group* for a team meeting, a group chat or a written channel. Press its hub to name it,
   tick its members, choose its kind or remove it.
4. Say who has the news and when, in the sentence at the top, or press or drag on the strip. The diagram
   lights the news's route, the timeline shows where it waits, and *Watch it spread* plays it through.

## What is proved, and what is only tested

The arrival times and the weekly strip are proved right for every team, person and starting minute. It's
also proved that a new link, group or member never delays anyone, that an edit leaves the rest of the
team alone, and that a shared team reads back as it was. Each subject under [The rules](#the-rules) ends
with a list of exactly what's proved of it, if anything is.

The proofs stop at three places.

- They're about the functions' answers, and not about what the page passes to them or draws.
- They don't rule out an error that stops an edit or a search. Some conditions, such as that a new link
  joins two people in the team, may only be checked as the page runs.
- They take [briefing.stet](site/src/rules/briefing.stet), `Person.is_working` and `Schedule.is_on` as
  what the rules mean. To check those, the search is tested against a separate model that lives through
  every minute.

These things are only tested.

- **The suggestions,** their order and their figures are compared with trying every note, chat and new
  member, and every meeting time that may be suggested. That's done for one person's news and for
  anyone's, on the examples and on generated teams of one to eight. For teams of up to 60, the figures
  and the time taken are tested.
- **Taking a suggestion** is compared with a new search, and with trying each kind of change except a
  longer meeting. That checks its card's figures, and that the first link that would do is changed. It's
  done on the same small teams, and on pairs with up to three links.
- **The page itself** is tested, with all that it draws or writes, its controls, Undo and saving.
  Generated runs of removals, ticks, Undo, Redo, reloads and another tab's edits are compared with a
  model that knows people by name.
- **The layout** is tried in Chromium. Editors are tried with up to 30 people, a link's name with each
  pair of nine sorts of name, and the diagram's and the strip's names as a new team grows to 20.
- **Replacing a team** is tried from two tabs, and with storage that's nearly full or blocked.
- **Sharing's limits** on people, length and work are tested, and so is refusing a damaged team.

## The rules

### How news passes

- Clocks are fixed offsets from UTC, with no summer time. Hours include their first minute and not their
  end, so someone who works until 17:00 has gone at 17:00.
- A link's meeting is on the clock of the person from whom it's drawn, and a group's is on its host's. A
  meeting moves when that person's offset changes.
- A note is left, or a channel posted to, the moment its writer knows, even outside their hours. That
  matters only for the person with whom the news starts.
- Telling takes no time, so news can cross several open links and groups in one minute.

These are proved.

- Live news passes only while both people are working, and at a meeting only while that's on. A note or
  a channel is read only in its reader's hours. That covers offsets, and shifts that run past midnight.
- Arrival times are the earliest possible, to the minute. Each comes from briefings that the rules
  allow, and no others reach that person sooner. If the answer is "never", none reach them at all.
- Nobody hears news before it breaks.
- Adding a link, a group or a member, or letting a listener speak, never makes anyone hear later.
- The route has each hearer once, in order, at their arrival time.
- A wait lasts until the last of them hears, and leaves out anyone who never does. So a link that
  reaches someone new can make it longer.
- Working out the arrivals or a strip always ends. How long it takes is only tested.

### Groups

- A group is a meeting, a live chat or a written channel. Its host is a member who lends a meeting their
  clock, and needn't be there.
- A new group is a live chat that holds only the person who has the news. When it's first made a
  meeting, that's on Monday to Friday at 09:00–09:30.
- A group's last member can't be unticked.

These are proved.

- A group passes news only from a member who may speak, and only to another member. So a member who
  *listens only* hears from it, and tells nobody through it.
- A group gives exactly the arrival times that a one-way link of its kind from each speaking member to
  each other member would.
- A group's members are all in the team, and its host is one of them. A host who leaves or is removed is
  followed by the first remaining member in the team's order.
- Choosing another host changes nobody's time. However its host changes, a meeting stays at the same
  moments. A chat or a channel keeps its meeting's days and times as they read, on the new host's clock.
- A member is "never there" just when they work during no minute of the meeting.

### The weekly strip

- The strip has a row for each person, on their own clock, and names up to three of the teller's worst
  times to start.
- It compares the week with the suggestion that's previewed. While a link's or a group's editor is open,
  it shows the week without that whole link or group instead. So previewing a card closes such an editor.

These are proved.

- The strip covers every minute of the week. At each, it has the true wait for news that breaks then,
  and the true count of people who never hear.
- A strip's worst wait is the longest of those waits, and its average is their mean, to the nearest
  minute.
- A row says "same" only if the difference changes neither its worst wait nor how many people are missed.
- The worst times to start are minutes at which the wait jumps up. Each day's worst jump is found, and
  the longest waits come first.

### Suggestions

- *One more link* offers the best note, live chat and weekly meeting that it can find, and the best
  person to add to a group. It never suggests letting a listener speak, since that's the lead's decision.
- Suggestions are ranked by how many people are reached, then by the worst wait, and then by the average
  over every minute of the week. Among people to add to a group, ties go to the earlier group, and then
  the earlier person.
- Every possible note and chat is considered, but a meeting only in the first or last half hour of a
  stretch that both work. A suggested note goes both ways only if one way wouldn't do as well.
- Taking a suggestion gives the figures on its card, and opens the editor of its link or group. One Undo
  takes it back.

If the two people already have a link that would do, the card reads *Change* and says which kind it
changes, and its preview marks that line. Otherwise the card reads *Add*, and draws a new link.

- A link would do if, once changed, it passes news whenever it did before and whenever the suggested
  link would, and gives the card's waits exactly. What it passes is kept even if the news has another
  way round.
- Of several links that would do, the first drawn is changed. A group is never changed in a link's place.
- The link keeps its ends, and goes each way that either of the two goes. So a suggested one-way note
  may turn a two-way meeting or chat into a two-way note.
- A meeting or a chat can become a note, and a meeting a chat. A note becomes a chat only if its writer
  works whenever its reader does.
- A meeting stays on its own clock, and has the same times on each of its days. It gains the suggested
  day if its times take in the suggested ones, or runs longer if they adjoin. It gives up only time that
  carried no news, and isn't stretched over hours that the two never share.

These are proved.

- Taking a suggestion changes or adds one link, or adds one member, and nothing else in the team. That
  the member is new to the group, and not one of its listeners, is only tested.
- A link that's changed is between the two people suggested, and becomes the suggested kind. Whoever has
  the news, nobody then hears later than before, or later than they would have with a second link.

### Editing

- A link that's drawn by hand is always a new one.
- A new person or group has a stand-in name, such as "Colleague 9" or "Group 1", which clears from
  *Name* when that has the focus. That goes for any person's name that begins with "Colleague ", but for
  a group's only if it's "Group " and a number. A name that's left blank goes back to what it was.
- Ctrl+Z undoes an edit, and Undo also brings back whose news it was. In the question's time field,
  Ctrl+Z undoes the last edit to the team, and not the time.
- Escape gives up a drag or closes an editor. The arrow keys move the person or the hub that has the
  focus.

These are proved.

- Adding or changing a person, a link or a group changes nothing else in the team.
- Removing a person removes just them, their links, their place in each group, and any group that had
  nobody else. Removing a link or a group removes just that. Every other link keeps its kind, direction
  and times, and joins the same people. Every other group keeps its name, kind and place, and its other
  members in their roles.
- A link's meeting stays at the same moments when its ends are swapped.

### Saving and replacing a team

- The team is saved in the browser. Its groups go with it whenever it's saved, shared, undone or brought
  back. An edit in another tab shows at once, and clears this tab's Undo.
- A saved team opens whatever its size, and its people stay where they were put, even if their names
  overlap.
- A damaged team is refused, whether it was saved or shared. That includes one with a group that names
  someone outside the team, or whose host isn't a member.
- When a new team, an example or a shared team replaces yours, the *Teams* menu can bring yours back. It
  keeps the last 10.
- If storage hasn't room both to keep your team and to save the other, the page says so, and your team
  and the kept ones stay as they were. That goes for *Bring back* too.
- In a browser that blocks saving altogether, *Replace* still works, and teams are kept until the page
  is reloaded.

### Sharing

*Share* copies an address that holds the team. If the team is over a limit, *Share* says that it's too
large, and an address that holds it won't open and changes nothing.

- A shared team may have up to 60 people, and 100,000 characters after `#team=`. A person takes about
  200 of those and a link about 180. So 32 people with a link between every two fit, as do 60 with 400
  links, but 35 who are all linked don't.
- It may not have so many blocks of hours, links and large groups together that drawing the week could
  freeze the page. 60 people with three blocks each and 300 links are fine. So are 60 with a channel for
  all and ten meetings of six, and 60 whose hours differ by weekday, all in one live chat and one meeting.

These are proved.

- Nobody in a team that's shared, or opened from an address, has more than 20 blocks of hours.
- The code that *Share* puts in an address reads back as the same team. That it can be read at all is
  checked on every call. That *Share* accepts every team within the limits is only tested.

### What the page shows

- In a window wider than 1050 pixels, an editor is only as tall as what's in it. It stays in view beside
  the diagram, and goes out of view with it. It and *One more link* never cover each other, so a press
  on a control of either reaches that control. In a narrower window, an editor is a sheet that the page
  scrolls behind.
- If an editor would open out of view, pressing its person, link or hub scrolls the page just enough to
  show it. What was pressed stays in view, and the rest of a double click is dropped. *Add* and *Change*
  never scroll the page.
- The diagram grows taller with each person or group after the eighth, and no name is covered as a new
  team grows to 20.
- No link's button hides another's, with up to 30 people, 45 links and three between any two. In a
  denser diagram one may, until a person is moved.
- Wherever a link is named, its teller is left of the "→" and its hearer right of it, in any script.
  Each name reads in its own direction, and is saved and shared as typed. Two that are too long for one
  line wrap as a sentence does, with the teller above.
- In a window 1280 pixels wide, the strip shows names of up to 16 ordinary letters whole. Its chart's
  label stays clear of the lines.
- A wait of a week or more has its whole weeks after the time, as in "Monday 14:00 (+1 week)".

## Known limits

- The timeline cuts names at about ten letters.
- On a phone, the timeline of a 13-day wait names no days.
- Rubbing out a name by Backspace leaves its first letter as the name.
- A double click on *Remove extra hours* can remove two blocks.

Large teams are slow. The page works out the week again after every edit, even one letter of a name, and
doesn't respond meanwhile. All of these teams can be shared.

| Team | Each edit took |
|-|-|
| 30 people and 60 links | a tenth of a second |
| 60 people with 400 links, or with a channel for all and ten meetings of six | about a second |
| 60 in one live chat, or on split shifts of three blocks with 300 links | one to two seconds |
| 60 on split shifts, in one live chat | about three seconds |
| 60 on split shifts with 300 links, who each start at a different minute | 4 to 9 seconds |

The slowest team that was found to get through *Share*'s limits froze the page for 12 seconds as it
opened, and for 6 more when its suggestion was drawn.

The search for suggestions runs in the background. For the first two rows it took about as long as an
edit. *For anyone's* took 15 seconds with 60 people on split shifts in 20 groups of eight, and a minute
if each starts at a different minute.

## The code

In site/src, rules/ has the model and its proofs, with no vars or views. state/ has what the page
remembers, and views/ draws it. [promises.stet](site/src/rules/promises.stet) has the main things that
are proved, and the other claims are beside their code.

briefing.stet, and the plain models in helpers.tests, advice.tests, strip.tests and editing.tests, repeat
the rules on purpose. Don't merge them with the code that they check, since one slip would then change
both.

The page uses Stet's look, icons, dialog, menus, tabs, toasts, tooltips, shortcuts and extra/undo. It
leaves out these parts.

- extra/data_table doesn't fit, because the strip's rows are one chart on a shared axis, and the
  arrivals are a story whose order is its meaning. A group's members are a list of checkboxes.
- extra/zoomable isn't needed, because the whole team is always drawn, and a drag there moves a person.
- extra/panes doesn't fit, because the page scrolls, and doesn't fill the window.
- combobox isn't needed, because the browser's own select is enough for a person, a day or an offset.
  Its MultiSelect shows members as chips, which have no room for a switch and a meeting's time.
- range_slider doesn't fit, because a night shift ends at an earlier time of day than it begins.
