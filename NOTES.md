# Notes

## Open questions
- If I press `q` before the opponent's search begins, and then Enter, Space, `d` or `p`, is that key
  dropped, since it's still their turn? For now it removes the question, which says "any other key".

## Rules that must always hold
1. Each door square meets exactly one shelf square, and that square meets it back.
2. All shoves are decided from the position before the door shuts.
3. The door never moves on two turns in a row.
4. I lose a piece only when it's pushed off the end of its shelf, and no piece appears from nowhere.
5. A piece moves only on its owner's turn and by its pattern, and crosses only while the door is
   shut. The opponent plays by the same rules.
6. Reaching the other side's butter dish ends the game, and nothing is played after that.
7. A game ends only in the ways that README.md lists, and the side to move in an unfinished game
   always has a move.
8. An undo gives back exactly the earlier game, so what was taken back doesn't count as a repeat.
9. No move of mine is played from keys typed before the terminal had taken the opponent's reply.
10. Whenever the board is waiting for my move and they threaten to win, the screen says so.
11. The coach is never wrong: its wins can be forced, its safe moves are safe, and it overlooks neither.
    It goes by all the rules, including the door's rest and the repetitions up to that position.
12. Asking and looking change nothing, neither the game nor the opponent's replies, unless I choose to
    play on.
13. The only move that `p` ever plays is the one that `c` would name.
14. A game played with `p` goes just as if I'd made the same moves by hand, including the opponent's
    replies.
15. A question that I turn down leaves everything as it was, including the opponent's replies.
16. A hint says that its move draws the game exactly when it does.

## Other rules that a player would notice
- Backward is away from the hinge, along the shelf, whoever owns the piece. Friends shove each
  other too.
- Shoves don't add up. A piece that's shoved, and also run into, goes the farther of the two distances.
- Crossing is a move, and not part of shutting the door. After it, a piece's "own half" is the one that
  it stands on.
- The door doesn't open by itself. Opening takes a turn, and counts as moving the door.
- If nobody reaches a dish, a side with no pieces or no move loses, and the third time that a position
  comes up is a draw. There's no draw for lack of progress, however long a game goes without a capture.
- A piece may stand on its own dish to guard it.
- Pieces still move by their patterns while the door is shut. Nobody is shoved again until it has
  been opened and shut.
- A repeated position has the same pieces, side to move and door, and the door is equally free to move.
- Undo also takes back the opponent's reply, and works after the game has ended.
- The menu keeps the current game until another starts. Nothing is saved on quitting.
- `q` asks first, on every page, if the current game has a move of mine, finished or not. A move that
  was taken back doesn't count. Ctrl-C never asks, and nor does `q` on a terminal that's too small.
- Playing on from an earlier turn asks first, and counts both sides' turns. From "Now" it doesn't ask.
- A question takes the place of the page's bottom line, and the opponent waits. `y` goes ahead, and
  does nothing without a question. Ctrl-C quits, and any other key only removes the question.
- A key that's dropped, because it was typed during the search or a held-up reply, leaves a question up.
- A terminal that's too small hides a question, which can't be answered until it's shown again.
- The warning of a threat looks only one turn ahead. It counts a slam even just after the door has
  been opened, since the door will have rested by then. After their slam, it appears as soon as the
  animation ends or is cut short. It doesn't count a move that would leave me only a losing slam.
- A refusal lasts until the next command. While there's a warning, it takes the place of the line about
  the square under the cursor, and otherwise that of the prompt.
- The opponent takes a draw by repetition when it's behind, and avoids one when it's ahead. It sees
  such a draw as far ahead as it sees anything else, whichever side's move would make it.
- Enter, Space, `d` and `p`, typed on the board during the opponent's turn, are dropped. So are Enter
  and Space in a look-back, if they were typed during its search or while its reply was held up. Once
  the terminal has taken the reply they count at once. For a slam, that's from its first frame, even
  for `p`.
- If another page reaches the terminal in place of the reply, those keys are dropped on the board until
  the terminal has taken the board too.
- Other keys wait while the opponent searches, which takes Fiery up to about a second, or while the
  output is held up, and then do their jobs in order. So do Enter and Space in the menu. A waiting `u`
  or `n` doesn't make a move that was typed behind it count. A waiting `c` gives advice on the position
  after the reply. A `p` doesn't wait as `c` does, since that would break rule 9.
- Every key waits while the coach thinks, and then does its job. A hint or a step takes about a second
  at most, and Tab about five in a game of 100 turns. A key that waits behind `p` finds that it's the
  opponent's turn, so a quick `pp` plays one move. The time that `p` takes to think comes out of the
  pause before the reply, or out of a slam's first frame.
- A move that leaves them nothing but a losing slam is a win in 1, since only the winner's turns
  count. So the coach also sees such a win after a third turn.
- The same game so far always gets the same advice, at every level. Following it usually beats Mild.
- A hint takes the place of the line about the last move. An undo with nothing to take back leaves it.
  Asking for one is a command, so it ends an earlier refusal.
- Every hint ends with "Press p to play it." If its move draws at once, by repetition or by taking
  both dishes, "It draws the game." comes before that. A remark in a look-back has neither.
- The coach calls a swing "shut the door" or "open the door" after a colon, and otherwise "shutting
  the door" or "opening the door".
- `p` puts back any held piece, and leaves the cursor on the square that the piece went to, or where
  it was after a swing. Where `c` does nothing, so does `p`.
- A look-back has no cursor, and lights the squares of the move that led to the position shown. "Now"
  has no remark, but gives the result of a finished game, or the warning of a threat.
- "Nothing earlier to point out." lasts until the next step, and doesn't hide that turn's remark.
- Leaving a look-back keeps the cursor, the held piece, the hint and any refusal. So does playing on
  from "Now". The rules and the menu lead back to the look-back that they were opened from.
- Any key that isn't dropped cuts a slam's animation short, and still does its usual job.
- Keys do the same however quickly they're typed, so Alt and a letter count as Esc and that letter.
- Each square that's lit for the last move has a mark that no other square has, with or without color,
  on the board and in a look-back. It hides no piece, dot, shove mark or cursor.
- Every piece, its printed height, every dot and every shove mark has a WCAG contrast ratio of at least
  3 to 1 against what's behind it, with 16 colors or 256, in xterm's default palette. The two armies
  never share a color on one board, and a lit square's color differs from an unlit one's.
- A terminal that's too small pauses the game.
