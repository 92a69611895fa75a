# Reviews

## 2027-01-06, at c9fa0bd
No bug found.

### What I tried
All of it was in the built program, on a terminal, by reading the screen.
- About 90,000 random keys and resizes over all nine levels, with 2,600 deals and 2,500 wins. Some were sent one by one and some in bursts, in windows up to 220×70 and behind the "Enlarge" message. The pictures, the header, the status line and the names of Tab and p always agreed with a model that I wrote separately.
- Par, the hints and the route for about 4,000 starts, dealt or chosen with Tab, against my own breadth-first search for every par route.
- 460 sizes of window around the smallest, each with a 3×3, a 4×3 and a 4×4 floor. Wherever the pictures showed, every key's name was whole. It also runs at 0×0, 1×1 and 3000×1000.
- A game of 20,000 moves, and then u, h, s and p, which each answered at once. Of 300 deals and 2,100 Tabs at level 9, the slowest took 0.03 s and 0.12 s.
- Esc, Alt and function keys, pasted text, invalid UTF-8, Ctrl-Z and `fg`, signals, a closed terminal, no terminal, and NO_COLOR.
- In a scratch copy, a panic put into a deal and into the drawing. The game went back to before that key, as README.md says.

### For the owner to decide
These follow NOTES.md, so they aren't bugs, but each could surprise a player.
1. **With a full line, p and then n loses the puzzle that I was just playing.** Press 1 nine times and then 9, make some moves, and press p and n. The level 9 game is gone, while nine untouched puzzles are kept. Nothing on the screen says that the line is full, or that a puzzle was dropped. Should a deal drop an untouched puzzle first?
2. **Tab can make a level much easier.** Of 60 level 9 deals, 20 had a start with a par under that level's 13, and the lowest was 9. A win from there is still "Perfect!", and Enter goes on as usual. Should it be so?
3. **Just under 54 columns, closing the route can hide the pictures.** Press 9 and s, and shrink the window to 52×22. The route still shows. Press s, and it's "Enlarge the window to play." Nothing is lost, and README.md asks for 54×22.

## 2027-01-06, at 19cded6
No bug found. This review looked where the one above didn't.

### What I tried
In the built program, mostly under tmux:
- Resizing while suspended, both ways, and then `fg`. Also `bg`, starting with `&`, Ctrl-S, Ctrl-\, Ctrl-D and Ctrl-L. The game was kept, and drawn for the new size.
- Input or output redirected, and the program piped into itself. Each says that it can't use the terminal, and exits with 1.
- 29 sequences that hold a digit or a command's letter, or look like a key of the game's: the function and modified keys of rxvt, Konsole and the Linux console, mouse reports, a terminal's replies and Cyrillic letters. None changed the game.
- Seven settings of TERM. With 16 colors the three paints still differ.
- The limit that NOTES.md gives for a win's message. At 54 columns it's whole with 9,998 moves and 9,999 hints, and loses just its end with 10,018 moves.
- 3,000 deals in one sitting, with Tabs, hints, routes and p. Memory stayed under 4 MB, and it uses no processor time while idle.

In a scratch copy with another main, for the rare cases that are only tested:
- 189,000 deals over all nine levels. None gave up, and each had its level's number of colors.
- Tab to every start of those, 1.3 million in all, with pars from 4 to 22. None panicked.
- 3,900 hints after each first arrow, from the starts with a par of 19 or more.
- With all four cores busy, the slowest deal took 0.10 s, the slowest Tab 0.37 s and the slowest hint 0.13 s. Those are a little over README.md's figures, but still no real wait.

### For the owner to decide
The three above still stand. None of these is ruled out by SPEC.md, README.md or NOTES.md.
1. **Level 1 repeats itself, and a repeat forgets its help.** Its 30,000 deals had only 156 different floors and patterns. In 1,500 presses of n, 8 gave the puzzle just replaced in another color, with the same start. I also solved one with four hints, pressed n until it came again, and got "Perfect!" for the same moves. Should a deal avoid a mere change of color?
2. **Tab can make a level far easier than the review above saw (its item 2).** Of 20,912 level 9 deals, 39% had a start with a par under 13, and 145 had one of 8 or less. The lowest was 5, which is level 2's. At level 8 it was 4, which is level 1's.
3. **A key that arrives in two pieces can be lost, or taken for another.** This could happen on a poor remote connection, though I had to split the keys myself. With 40 ms between the pieces all is well. With 80 ms, ↑ (Esc, and then `[A`) does nothing, and Delete (`Esc [`, and then `3~`) deals level 3. p brings the puzzle back. The 50 ms limit is the terminal library's.
4. **Undoing a win can hide the pictures, as closing the route does (item 3 above).** Win at level 9, shrink the window to 52×22, and press u. It's "Enlarge the window to play." Nothing is lost, and README.md asks for 54×22.
