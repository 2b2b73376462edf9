# Reviews

## 2027-01-09, at e2d53f1
I drove the released site in Chromium, by mouse, keys and emulated touch. Safari, a real touch screen, a
screen reader and the sound are untried.

**Tried, with nothing wrong**
- 136 generated dances with 1,321 edits to lines, each run then undone, redone and reloaded. A separate
  model checked the unfolding, the lit lines, the counts, the marked tiles, the names and colors, the
  sentences, and that each loop and routine saves lines.
- 72 dances with a planted slip. Each got a hint. The 14 hints that I took saved what they said.
- Full and tangled tracks (an edit took under 0.2 s), odd links, full storage, two tabs, the Back button,
  keys and taps while the sheet is open, a refused clipboard, and six sizes of window.

### Bugs, worst first
**1. A slow tap with a finger adds a move twice, and doesn't select a tile.**
- Input: on a touch screen, in "My dance", rest a finger on "hop" for 0.3 s and lift it without moving.
- Right: one hop. "A press that slides less than 24 pixels is a tap", and a mouse held as long adds one.
- It did: two hops, which take two Undos. A routine's + adds the routine twice. With a line chosen, the
  move goes in twice in every place: in `?dance=hhhct-hhhctw-hhhcthhhcthhhct-end`, choose "clap" and
  slowly tap "step", and Pip has `hhhcsst` for `hhhcst`.
- Input: in `?dance=hctsl---end`, tap Pip's clap as slowly, and then tap Remove.
- Right: the clap is selected and removed, which leaves `htsl`, as it does after a quick tap.
- It did: selected no tile, and removed Pip's last move, which left `hcts`.
- Seen at 390 by 800 and 1024 by 768, with `Input.dispatchTouchEvent`, for each hold that I tried from
  250 ms to 1.5 s. 200 ms was fine. A real device's long press may cut that range short.

**2. After a crash, a friend's link opens the wrong dance, without a word.**
- Input: open "My dance", wait 7 s, and add hop, clap, twirl. Kill the browser 10 s later. Start it
  again, and open `?dance=ssss-cccc--end` first.
- Right: the friend's dance opens as "From a friend" and keeps its place, as README.md says.
- It did: showed that dance for about 50 ms, and then "My dance". There's no "From a friend" and no
  message, and the link has gone from the address, so a reload can't bring it back. The child's own moves
  are kept, and opening the link a second time works.
- Seen in all 10 runs with the kill 1 to 30 s after the last edit. It was fine after 90 s, or a clean quit.

**3. A Start over that was redone can't be undone later, and the dance is lost.**
- Input: in "My dance", add hop, clap, twirl, and Start over. Add a wait, and Start over. Undo three
  times, which brings back hop, clap, twirl. Redo once, which empties the dance. Look at Showtime and come
  back, or reload. Undo.
- Right: hop, clap, twirl. README.md says that Start over can be undone after those, if no moves have
  been made since.
- It did: brought back the lone wait. Undo is then off, and hop, clap, twirl is gone for good.

**4. A name in Arabic or Hebrew swaps places with its count on the sheet.**
- Input: open `?dance=hhhct-hhhctw-hhhcthhhcthhhct-end`, rename Boing to "مرحبا" or "רקוד", and open "In words".
- Right: from left to right, "Luna: do NAME 3 times.", like the ticket's "do Boing 3 times".
- It did: drew "Luna: do 3 NAME times." The text itself is in the right order.

### For the owner to decide
- **Should the page pick names that end in a number?** With no renaming,
  `?dance=hshlhthbhchrhwhwb-hchrwhthbchshl-hwhwbhwhwbhwhwb-end` reads "Luna: do Boing 2 3 times.", and has
  a "Boing" too. Called aloud, that can be heard as Boing two or three times.
- **Should names that mislead a listener be refused?** A routine named "Pip" gives two lines that start
  "Pip:", and "hop, clap" gives "do hop, clap 3 times". "boing" is accepted beside "Boing", which gives
  "boing: do Boing, turn left, …".
- **Should names that look blank or alike be refused?** A pasted U+2800 (the blank Braille cell) is
  accepted, and its calls read just "do". So is "Café" twice, if one has a combining accent.
- **Should a save that's cut short be read in part?** With only its last character gone, the child's
  dance came back empty. They're told, but the page has no way to get the moves back.
- **Should a rename say when it has missed?** If another tab edits a line of the routine while its
  dialog is open, Save shuts the dialog, and the card keeps its old name.
