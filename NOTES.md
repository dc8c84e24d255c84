# Notes

## Rules that must always hold
1. Each door square meets exactly one shelf square, and that square meets it back.
2. All shoves are decided from the position before the door shuts.
3. The door never moves on two turns in a row.
4. I lose a piece only when it's pushed off the end of its shelf, and no piece appears from nowhere.
5. A piece moves only on its owner's turn and by its pattern, and crosses only while the door is
   shut. The opponent plays by the same rules.
6. Reaching the other side's butter dish ends the game, and nothing is played after that.
7. A game ends only in the ways that README.md lists, and the side to move in an unfinished game
   always has a move.
8. An undo gives back exactly the earlier game, so what was taken back doesn't count as a repeat.
9. No move of mine is played from keys typed before the terminal had taken the opponent's reply.
10. Whenever the board is waiting for my move and they threaten to win, the screen says so.
11. The coach is never wrong: its wins can be forced, its safe moves are safe, and it overlooks neither.
    It goes by all the rules, including the door's rest and the repetitions up to that position.
12. Asking and looking change nothing, neither the game nor the opponent's replies, unless I choose to
    play on.
13. The only move that `p` ever plays is the one that `c` would name.
14. A game played with `p` goes just as if I'd made the same moves by hand, including the opponent's
    replies.
15. A question that I turn down leaves everything as it was, including the opponent's replies.
16. A hint says that its move draws the game exactly when it does.

## Other rules that a player would notice

### The board and the opponent
- Shoves don't add up. A piece that's shoved, and also run into, goes the farther of the two distances.
- Pieces still move by their patterns while the door is shut. Nobody is shoved again until it has
  been opened and shut.
- The opponent takes a draw by repetition when it's behind, and avoids one when it's ahead. It sees
  such a draw as far ahead as it sees anything else, whichever side's move would make it.
- The menu keeps the current game until another starts.

### Keys that wait, and keys that are dropped
The *move keys* are Enter, Space, `d` and `p`.
- Keys do the same however quickly they're typed, so Alt and a letter count as Esc and that letter.
- Any key that isn't dropped cuts a slam's animation short, and still does its usual job.
- The opponent's search begins after my slam's animation, if any, and a short pause. Until then, no key
  is dropped. A move key plays nothing, since it isn't my turn, but it does cut my slam short or remove
  a question. If `u` has made it my turn again, it plays as usual.
- From the start of the search until the terminal has taken the reply, or the first frame of its slam,
  the move keys are dropped on the board and in a look-back, even behind a `u` or an `n`. A dropped key
  does nothing at all, so it leaves a question up. If another page reaches the terminal in place of the
  reply, they're dropped on the board until the terminal has taken the board too.
- In that time, every other key waits, and so does any key in the menu or the rules. They then do their
  jobs in order, so a waiting `c` gives advice on the position after the reply.
- Every key waits while the coach thinks, and then does its job. A key that waits behind `p` finds that
  it's the opponent's turn, so a quick `pp` plays one move.

### Questions
- `q` asks on every page, whether or not the game is finished. A move that was taken back doesn't count
  as a move of mine.
- The question about playing on counts both sides' turns. From "Now" it isn't asked.
- A question takes the place of the page's bottom line. A key that turns it down does nothing else, and
  `y` does nothing without a question.
- A terminal that's too small pauses the game, and there `q` quits without asking. It hides a question,
  which can't be answered until it's shown again.

### The warning and refusals
- The warning of a threat counts a slam even just after the door has been opened, since the door will
  have rested by then. After their slam, it appears as soon as the animation ends or is cut short.
- A refusal lasts until the next command, which includes asking for a hint. While there's a warning, it
  takes the place of the line about the square under the cursor, and otherwise that of the prompt.

### The coach
- The same game so far always gets the same advice, at every level. Following it usually beats Mild.
- A hint or a step takes about a second at most, and Tab about five in a game of 100 turns. The time
  that `p` takes to think comes out of the pause before the reply, or out of a slam's first frame.
- A hint takes the place of the line about the last move. An undo with nothing to take back leaves it.
- Every hint ends with "Press p to play it." If its move draws at once, by repetition or by taking
  both dishes, "It draws the game." comes before that. A remark in a look-back has neither.
- The coach calls a swing "shut the door" or "open the door" after a colon, and otherwise "shutting
  the door" or "opening the door".
- `p` puts back any held piece, and leaves the cursor on the square that the piece went to, or where
  it was after a swing. Where `c` does nothing, so does `p`.

### Looking back
- A look-back has no cursor, and lights the squares of the move that led to the position shown. "Now"
  has no remark, but gives the result of a finished game, or the warning of a threat.
- "Nothing earlier to point out." lasts until the next step, and doesn't hide that turn's remark.
- Leaving a look-back keeps the cursor, the held piece, the hint and any refusal. So does playing on
  from "Now". The rules and the menu lead back to the look-back that they were opened from.

### The picture
- Only the last move's squares have a `*`, on the board and in a look-back. It hides no piece, dot,
  shove mark or cursor.
- Every piece, its printed height, every dot and every shove mark has a WCAG contrast ratio of at least
  3 to 1 against what's behind it, with 16 colors or 256, in xterm's default palette. The two armies
  never share a color on one board, and a lit square's color differs from an unlit one's.
