# Reviews

## 2027-01-07, at 303cad7
**No bug found.**

### What I tried
- 120 games with the built program, on a terminal of 79 by 24, as both armies and at all three levels,
  mixing `p`, random moves and undos. A few were stopped at about 70 turns. I compared the boards, the
  warnings, the results, 1,963 hints and 3,697 turns of look-back with a model that I wrote in C.
  Nothing differed. Every finished game was won at a dish, so this didn't try the other endings.
- `p` twice, held down for a whole game, with a piece in hand, in a look-back, during slams, and at six
  moments in Fiery's turn, alone and behind `c`, `u`, `r`, `n` and `?`.
- Terminals from 1 by 1 to 500 by 200, signals and a hang-up during a search, Ctrl-Z, no terminal,
  pasted text, odd key codes, and 6,600 random keys with resizes among them.
- The coach in two games of 1,000 turns, from an optimized caller. Tab took at most 3.8 s.

### For the owner to decide
None of these looks like a mistake, but each could hurt a player.
1. **Should `q` ask first?** It ends an unfinished game at once, and nothing is saved. On most
   keyboards it's next to Tab, which is used all through a game.
2. **Should playing on from a look-back be reversible?** I won a game of 41 turns, and pressed `r`, `k`
   and Enter. All 41 were gone, and `u` said "You have no move to take back."
3. **Should `p` count during their slam?** The slam hides the prompt and any warning, but a `p` typed
   then plays at once, before the shoves have been shown. `u` takes it back.
4. **Should the warning count every "win in 1"?** It leaves out a move that would leave me nothing but a
   losing slam, which the coach counts. In a test, I had only a mustard on E1, against a rice tub on E3
   and the flask on d2, with the door just opened. There was no warning. With the leftovers to move on
   that board, the coach said "You can win in 1: E3 to D2." A legal game of 32 turns reached such a
   position too. In both, my only move was safe, and I found no game in which the silence cost anything.

## 2027-01-07, at 18ee9e9
**One bug found.** It needs a terminal that has stalled or fallen behind.

### The bug: a move is played on a board that I haven't seen, if the output is held up
- **Input:** Run the built program on a pty of 79 by 24. Type Enter, Enter, `h` and Enter, which starts
  a game and plays B2 to C2. After 0.1 s, stop the terminal taking output, as a stalled connection
  would, by `tcflow(slave, TCOOFF)`. After 2 s more, the screen still says "The Leftovers are
  thinking…". Press `d`, and half a second later, let the output go by `tcflow(slave, TCOON)`.
- **The right answer:** The `d` is dropped, so the game has two turns. README.md says that Enter, Space,
  `d` and `p` "do nothing during the opponent's turn, until its reply is shown", and NOTES.md has them
  count "once its reply is on the screen". The terminal hadn't taken a byte of the reply.
- **What it did:** It played my slam, and the opponent answered that too. The game had four turns: B2 to
  C2, c4 to d3, shut the door, d3 to D3. `p` played too, and so did Enter, `l`, Enter, each at all three
  levels. A `d` or `p` typed only 0.3 s after my move was rightly dropped.

### What I tried
- Held-up output, as above, and slow output. Also 40 streams of keys across the start of Fiery's search,
  and keys typed while the program was stopped by SIGSTOP in that search. Neither of those played a move.
- The endings that the last review didn't reach: no pieces, no move, both dishes, repetition and a slam
  that loses. I played the last move of a legal game in a `Session`, and then tried the keys, a
  look-back, an undo and a hint. I saw nothing wrong.
- The opponent's play, in 210 games from an optimized caller, against players that shuffle, keep
  swinging the door, or search. In 5,189 replies, it missed no win and walked into no avoidable loss
  that both its level and the coach can see. Its slowest reply took 0.54 s.
- A draw on offer. With fewer pieces, the opponent took 127 of 142, and most of the other times it got
  ahead at once. With more pieces, it took 2 of 119, both in one position that it rated about even.
- `NO_COLOR`, seven values of `TERM`, mouse reports, the keypad's Enter, Ctrl-S, and memory over 300
  new games.

### For the owner to decide
1. **Should a slow connection be guarded against too?** With the output read at 3,840 bytes a second, a
   `p` typed as "thinking…" appeared was played. At 11,520 it was dropped. I kept this apart from the
   bug, since the terminal may already have taken the reply, and just not shown it yet.
2. **Should the last move be marked without color?** With `NO_COLOR`, a lit square looks like any other.
   So once a hint has replaced the line about the last move, nothing on the screen says what they just
   played. Nor does a look-back's "Now", though one step back does.
3. **Should a hint say when its move ends the game in a draw?** One said only "Try b4 to a4. Press p to
   play it.", and that move drew by repetition. `u` takes it back.
