# Reviews

## 2027-01-07, at 303cad7
**No bug found.**

### What I tried
- 120 games with the built program, on a terminal of 79 by 24, as both armies and at all three levels,
  mixing `p`, random moves and undos. A few were stopped at about 70 turns. I compared the boards, the
  warnings, the results, 1,963 hints and 3,697 turns of look-back with a model that I wrote in C.
  Nothing differed. Every finished game was won at a dish, so this didn't try the other endings.
- `p` twice, held down for a whole game, with a piece in hand, in a look-back, during slams, and at six
  moments in Fiery's turn, alone and behind `c`, `u`, `r`, `n` and `?`.
- Terminals from 1 by 1 to 500 by 200, signals and a hang-up during a search, Ctrl-Z, no terminal,
  pasted text, odd key codes, and 6,600 random keys with resizes among them.
- The coach in two games of 1,000 turns, from an optimized caller. Tab took at most 3.8 s.

### For the owner to decide
None of these looks like a mistake, but each could hurt a player.
1. **Should `q` ask first?** It ends an unfinished game at once, and nothing is saved. On most
   keyboards it's next to Tab, which is used all through a game.
2. **Should playing on from a look-back be reversible?** I won a game of 41 turns, and pressed `r`, `k`
   and Enter. All 41 were gone, and `u` said "You have no move to take back."
3. **Should `p` count during their slam?** The slam hides the prompt and any warning, but a `p` typed
   then plays at once, before the shoves have been shown. `u` takes it back.
4. **Should the warning count every "win in 1"?** It leaves out a move that would leave me nothing but a
   losing slam, which the coach counts. In a test, I had only a mustard on E1, against a rice tub on E3
   and the flask on d2, with the door just opened. There was no warning. With the leftovers to move on
   that board, the coach said "You can win in 1: E3 to D2." A legal game of 32 turns reached such a
   position too. In both, my only move was safe, and I found no game in which the silence cost anything.
