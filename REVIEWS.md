# Reviews

## 2027-01-08, of 86b8905

I tried the built page in Chromium, 1280 pixels wide.

- **The figures held.** On 431 random teams of two to six, with groups, night shifts and half-hour
  offsets, the arrivals and the strip's waits matched a separate model. I took and undid all 1,025 of
  their cards, 341 of them changes. Each gave its card's figures, and no news lost a way through.
- **These worked too:** typing times, double clicks, Ctrl+Z after *Change*, a removal in another tab,
  sharing names with markup and emoji, an address and a save that were cut short, and 16 capitals in
  the strip.
- I timed 15 kinds of team of 60. The slow ones are under "For the owner to decide".

### Bugs, worst first

1. **Replacing a team loses it if the browser's storage is nearly full.**
   - Input: in Five continents, press *Add person*. Fill the site's localStorage under another key
     until 200 characters are left, as another page on the same site could. Choose *Teams*, *Start a
     new team* and *Replace*, and reload.
   - Right answer: the team of nine is still on the page, or can be brought back. The dialog says "You
     can bring it back under Teams", and so does README.md.
   - What it did: the new team is saved over it, and after the reload there's no "Bring back". The only
     warning comes after *Replace*, and is "Your changes couldn't be saved on this device." That reads
     as though the old team were still saved.
2. **Between two Arabic or Hebrew names, a one-way link's arrow points at the wrong person.**
   - Input: a team of two with no link. The first is `سارة` (Sara) on UTC, and has the news. The
     second is `عمر` (Omar) on UTC−8.
   - Right answer: the card's arrow points from Sara to Omar, since that's the note that *Add* makes,
     and the only one that helps.
   - What it did: the card shows Omar on the left, then "→", then Sara, so it advises the opposite
     note. After *Add*, the editor's heading and the strip's caption show the same, while the diagram's
     arrow points at Omar. `שרה` and `דוד` do it too. The text is in the right order, so it only shows
     on the screen.
3. **A new group's first meeting can be in the middle of the night.**
   - Input: in Five continents, with Maya's news, press *Add group*. Tick Priya and Kenji, untick
     Maya, and then press *meeting*.
   - Right answer: Monday to Friday at 09:00–09:30. README.md says "Made a meeting, it's first on
     Monday to Friday at 09:00–09:30", and this group wasn't a meeting when Maya left.
   - What it did: it's at 22:30–23:00 on the clock of Priya, the host, and at 02:00–02:30 for Kenji.
     Both are marked "never there". Removing Maya from the team has the same effect.
4. **The timeline cuts names so short that its rows can't be told apart.**
   - Input: start a new team, press *Add person* 19 times, and open *Timeline*.
   - Right answer: each row says whose it is. The owner asked for this to be mended in the strip.
   - What it did: each name is cut in the middle of its first digit, with no "…". Colleague 10 to 19
     look the same, and so do Colleague 2 and 20.

### For the owner to decide

- **Should a large group chat, or many groups, be quicker?** All of these teams can be shared, and are
  far slower than README.md's timings. Each has 60 people and no links. Person i, from 0, is on UTC +
  (i mod 19 − 8) hours, and starts on weekdays at 08:00 plus 30 × (i mod 4) minutes.
  - With eight-hour days and one live chat for all, typing nine letters of a name froze the page for
    11 s. With three blocks each, 0–3, 4–8 and 11–13 hours after their start, it was 30 s.
  - With three blocks and 20 groups of eight, *For anyone's* took 15 s. Group g has the people
    (3g + 7k) mod 60 for k from 0 to 7, and they're a chat, a meeting and a channel in turn. If each
    person starts at 08:00 plus i minutes, it took 60 s, and opening the page took 7 s.
- **Should a meeting be stretched over hours that the two never share?** Ann has office hours. Bo, also
  on UTC, works on Tuesday at 05:00–09:30 and on Friday at 16:30–23:00. They meet on Tuesday at
  09:00–09:30. The card for Friday at 16:30 reads *Add*, though one meeting on both days at 09:00–17:00
  gives its figures exactly. A test shows that this is deliberate, but the ticket asks for a second
  link "only where there's no other way".
