# Reviews
Of the bugs below, 2 and 8 remain, and the others have been fixed. The owner has answered each question,
by a rule or a limit in README.md.

## 2027-01-09, at e2d53f1
I drove the released site in Chromium, by mouse, keys and emulated touch. Safari, a real touch screen, a
screen reader and the sound are untried.

**Tried, with nothing wrong**
- 136 generated dances with 1,321 edits to lines, each run then undone, redone and reloaded. A separate
  model checked the unfolding, the lit lines, the counts, the marked tiles, the names and colors, the
  sentences, and that each loop and routine saves lines.
- 72 dances with a planted slip. Each got a hint. The 14 hints that I took saved what they said.
- Full and tangled tracks (an edit took under 0.2 s), odd links, full storage, two tabs, the Back button,
  keys and taps while the sheet is open, a refused clipboard, and six sizes of window.

### Bugs, worst first
**1. A slow tap with a finger adds a move twice, and doesn't select a tile.**
- Input: on a touch screen, in "My dance", rest a finger on "hop" for 0.3 s and lift it without moving.
- Right: one hop. "A press that slides less than 24 pixels is a tap", and a mouse held as long adds one.
- It did: two hops, which take two Undos. A routine's + adds the routine twice. With a line chosen, the
  move goes in twice in every place: in `?dance=hhhct-hhhctw-hhhcthhhcthhhct-end`, choose "clap" and
  slowly tap "step", and Pip has `hhhcsst` for `hhhcst`.
- Input: in `?dance=hctsl---end`, tap Pip's clap as slowly, and then tap Remove.
- Right: the clap is selected and removed, which leaves `htsl`, as it does after a quick tap.
- It did: selected no tile, and removed Pip's last move, which left `hcts`.
- Seen at 390 by 800 and 1024 by 768, with `Input.dispatchTouchEvent`, for each hold that I tried from
  250 ms to 1.5 s. 200 ms was fine. A real device's long press may cut that range short.

**2. After a crash, a friend's link opens the wrong dance, without a word.**
- Input: open "My dance", wait 7 s, and add hop, clap, twirl. Kill the browser 10 s later. Start it
  again, and open `?dance=ssss-cccc--end` first.
- Right: the friend's dance opens as "From a friend" and keeps its place, as README.md says.
- It did: showed that dance for about 50 ms, and then "My dance". There's no "From a friend" and no
  message, and the link has gone from the address, so a reload can't bring it back. The child's own moves
  are kept, and opening the link a second time works.
- Seen in all 10 runs with the kill 1 to 30 s after the last edit. It was fine after 90 s, or a clean quit.

**3. A Start over that was redone can't be undone later, and the dance is lost.**
- Input: in "My dance", add hop, clap, twirl, and Start over. Add a wait, and Start over. Undo three
  times, which brings back hop, clap, twirl. Redo once, which empties the dance. Look at Showtime and come
  back, or reload. Undo.
- Right: hop, clap, twirl. README.md says that Start over can be undone after those, if no moves have
  been made since.
- It did: brought back the lone wait. Undo is then off, and hop, clap, twirl is gone for good.

**4. A name in Arabic or Hebrew swaps places with its count on the sheet.**
- Input: open `?dance=hhhct-hhhctw-hhhcthhhcthhhct-end`, rename Boing to "مرحبا" or "רקוד", and open "In words".
- Right: from left to right, "Luna: do NAME 3 times.", like the ticket's "do Boing 3 times".
- It did: drew "Luna: do 3 NAME times." The text itself is in the right order.

### For the owner to decide
- **Should the page pick names that end in a number?** With no renaming,
  `?dance=hshlhthbhchrhwhwb-hchrwhthbchshl-hwhwbhwhwbhwhwb-end` reads "Luna: do Boing 2 3 times.", and has
  a "Boing" too. Called aloud, that can be heard as Boing two or three times.
- **Should names that mislead a listener be refused?** A routine named "Pip" gives two lines that start
  "Pip:", and "hop, clap" gives "do hop, clap 3 times". "boing" is accepted beside "Boing", which gives
  "boing: do Boing, turn left, …".
- **Should names that look blank or alike be refused?** A pasted U+2800 (the blank Braille cell) is
  accepted, and its calls read just "do". So is "Café" twice, if one has a combining accent.
- **Should a save that's cut short be read in part?** With only its last character gone, the child's
  dance came back empty. They're told, but the page has no way to get the moves back.
- **Should a rename say when it has missed?** If another tab edits a line of the routine while its
  dialog is open, Save shuts the dialog, and the card keeps its old name.

## 2027-01-09, second review, at 89641e5
I drove the released site in Chromium, and looked where the review above didn't. The code hasn't changed
since, and I didn't try its four bugs again. Safari, a real touch screen, a screen reader and the sound
are still untried.

**Tried, with nothing wrong**
- 5,640 random steps that mixed edits to tiles and lines, renaming, Start over, Undo, Redo, other dances
  and reloads. A separate model checked the moves, names and colors that came back.
- Killing the browser after a renaming, a removal and a second link. Each was kept.
- Two tabs typing into different dances, blocked storage, no clipboard API, and 30 friends' dances.
- Caps Lock, the browser's own shortcuts, keys in each dialog and menu, double clicks, two fingers, and
  drags that are given up.
- 2,017 single loops with a slip that costs three lines or more. Each got a hint. On eight full dances
  that were made to be hard to fold, the page never stalled for 0.2 s.

### Bugs, worst first
**5. After a crash, Start over can't be undone, and the next move loses the dance.**
- Input: in a fresh browser, open "My dance", wait 7 s, add hop, clap, twirl, and Start over. Kill the
  browser 3 s later. Start it again, and open the page with no link.
- Right: Undo brings back hop, clap, twirl, as it would have before the kill. README.md says that Start
  over can be undone after a reload, and that no dance is lost when the browser is killed.
- It did: showed an empty "My dance" with Undo off, and no message. A further reload turns Undo on, but
  nothing says so. Add a step first, and a reload no longer does.
- Seen in all 8 runs where the first move was 2 to 40 s before the kill. It was fine at 90 s.

**6. A click that slips on a selected tile keeps the whole selection, so Remove or Swap takes it all.**
- Input: open `?dance=srsrsrsr---end`, and click "repeat 4". Click Pip's fourth tile, and let the mouse
  slide 6 pixels while it's down. Click Remove.
- Right: that one tile goes, which leaves `srssrsr`, as it does after a slide of 4 pixels. "A press that
  slides less than 24 pixels is a tap."
- It did: kept all eight tiles selected, and emptied the track. Swap for hop makes all eight hops. Undo
  brings them back. Seen for slides from 5 to 23 pixels, and in a stretch selected with Shift too.
- Also: in `?dance=hctslbr---end`, click the second tile, and Shift-click the sixth with the same slip.
  That should select five tiles, and selected only the sixth.

**7. A quick tap with a finger does nothing if it slides 16 to 23 pixels.**
- Input: at 390 by 800, open `?dance=hct---end`. Touch "hop", slide 17 pixels to the right, and lift at
  once. I used `Input.dispatchTouchEvent`.
- Right: a hop is added, by the same rule of 24 pixels. A slide of 15 adds one.
- It did: added nothing, and scrolled nothing. The same tap on a tile doesn't select it.

**8. If the clipboard is refused, Share's link for a long track runs off the screen, and so does its ×.**
- Input: deny the clipboard, as site/test/clipboard.py does. Open a link in which Pip has `hcts` 12
  times, and tap Share.
- Right: the whole link shows, since the message says "Copy this link", and the message can be shut.
- It did: cut off the link at the window's edge, with the × beyond it, at 1366 by 768 and at 390 by 800.
  The message stays, and neither a tap on it nor Escape shuts it. On the phone it covers the top bar
  until it's swiped away, and a track of 32 moves is enough. The three example dances fit.

### For the owner to decide
- **Should "on a phone" cover a short screen, or one that's on its side?** It's tested at 390 by 800. At
  390 by 664 and 360 by 640, the tools start below the screen. At 375 by 553 and 844 by 390, no scrolling
  can show the stage, the lit line and the tools together.
- **Is it all right that a long dance can miss a large hint?** README.md's figures stop at 24 moves on a
  track. Of 1,056 dances with up to 48, each with a slip that costs three lines or more, 25 got no hint.
  The worst is below. A wait after Bo's beat 25 turns 50 lines into 43.

      ?dance=tcsbsbtctctctcltrwrcltrwrcltrwrcltrwrccwhchtc-tbwtbwtbwtbwcwhchcwhchltrrcltrwrcltrwrcltrwrc-tbwcwhchcwhchcwhchcwhchtctctcltrwrcltrwrcltrwrc-end

- **Should a held Escape only shut the sheet of words?** Once the key repeats, it ends the choice too,
  though closing the sheet is meant to keep the chosen line.
- **Should a reload keep each tab on its own dance?** With "My dance" in one tab, open a friend's link in
  another, and reload the first. It shows the friend's dance. Nothing is lost.
