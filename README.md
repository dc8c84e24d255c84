# The Fridge Door Siege

A capture game on a hinged board, played against the computer in a terminal. The condiments in the
door are besieging the leftovers on the shelves. Slam the door, shove the short, and steal the butter.

    stet build && tmp/main

It needs a terminal of at least 79 by 24 that shows Unicode. It looks best with 256 colors, makes do
with 16, and uses none with `NO_COLOR`. Choose an army and one of three opponents, and press Enter.

## The rules
Get any piece onto the other side's butter dish. The condiments go first. On your turn, do one thing:

- **Move** a piece to an empty square on the half where it stands.
- **Swing** the door shut, or open. It can't move on two turns in a row.
- **Cross,** while the door is shut, to the empty square that a piece faces, as from B2 to b2. Nobody
  can cross straight onto a dish.

| Height | Condiments | Leftovers | Moves one step |
|-|-|-|-|
| 1 | 4 soy sachets | 4 dumplings | in any direction |
| 2 | 2 mustards | 2 rice tubs | diagonally |
| 3 | the ketchup | the soup flask | up, down or sideways |

As the door shuts, facing pieces meet. The taller shoves the shorter, friend or foe, away from the
hinge by their difference in height, along with whatever is in its way. All shoves happen at once. A
piece that's pushed off the end of its shelf is captured, and one that's pushed onto the enemy's dish
wins. While the door is open, `›`, `»` and `✗` mark who would slide one square, slide two or fall.

With no pieces or no move, you lose. If a position comes up three times, or one slam takes both
dishes, it's a draw.

The last move's squares are lit, and have a `*` too, even without color. They're the square that a
piece left and the one that it went to, or after a slam, each that a piece was shoved to or fell from.

A tip: nothing is taller than the piece that guards the dish, but it can be rammed. Get a short piece
in front of it, and shove that onto the dish with a piece of height 2.

## Keys
| Key | What it does |
|-|-|
| Arrows, or `h` `j` `k` `l` | Move the cursor |
| Enter or Space | Pick up a piece, or put it down |
| Esc | Put it back |
| Tab | Jump to your next piece, or to the held piece's next target |
| `f` | Jump to the facing square |
| `d` | Swing the door |
| `u` | Take back your last move |
| `c` | Ask the coach for a hint |
| `p` | Play the coach's move |
| `r` | Look back over the game |
| `n`, `?`, `q` | New game, rules, quit |

On the board, Enter, Space, `d` and `p` do nothing during the opponent's turn, until the terminal has
taken its whole reply, or the first frame of its slam. That holds however long the output is held up.
But a slow link may show the reply later than it takes it, and the game can't tell. A key that arrives
in between does count, and `u` takes its move back.

Nothing is saved, so `q` asks first if the game has a move of yours. Press `y` to go ahead, or any
other key to stay. The opponent waits for your answer. Ctrl-C quits without asking.

## The coach
A side *can win in N* if it can force a win within N of its own turns, whatever the other does. The
coach looks as far as 3, and goes by all the rules, so a draw by repetition is a way out. A move is
*safe* if it neither loses at once nor lets the other side win in 3. A move that leaves them nothing
but a losing slam is a win in 1.

On your turn, `c` gives your quickest win, or else a safe move, or else the move that holds out
longest. It moves the cursor to that piece, and the hint stays until the game changes. If its move
would end the game in a draw, the hint says so.

`p` plays that move for you, whether or not you've asked for the hint. It's your move like any other,
so `u` takes it back.

`r` looks back over the game, during it or after the end, while the opponent waits. The coach points
out where you missed a win, slipped or had no safe move, and where they could win.

| Key in a look-back | What it does |
|-|-|
| Left and Right, or `h` and `l` | Step one turn |
| Up and Down, or `k` and `j` | Jump to the start, or to now |
| Tab | Go to your nearest earlier turn that has a remark |
| Enter or Space | Play on from here, taking back the later turns |
| Esc or `r` | Return to the game as you left it |
| `n`, `?`, `q` | New game, rules, quit |

Turns that are taken back can't be restored, so playing on from an earlier turn asks first, as `q` does.

## What's proved
The proofs cover what each command does, what the coach finds, and the text of the *prompt*, which is
the first line under the board. They don't cover the keys, the screen or the coach's words, apart from
whether a hint says that it draws. Only the line on crashing rules out a crash. A *slam* is shutting
the door.

**The board**
- Each door square meets exactly one shelf square, which meets it back.
- After a slam, each piece is where the shoving rule puts it, going only by the board before the slam.
  It's lost only if that's past the end of its shelf. No piece appears from nowhere, moves toward the
  hinge, passes another or slides more than two squares. No slam empties the board.
- Opening the door moves no piece, and a move or a crossing moves just one, to an empty square.

**A game**
- A game accepts exactly the moves that the rules allow, until it's over. The door never moves on two
  turns in a row, even after an undo.
- The list of moves, which the opponent chooses from, has every allowed move and no other.
- Reaching the other side's dish ends the game, with a win unless both dishes fall at once. Failing
  that, a side with no pieces loses, and then a side with no move on its turn. Failing those, it's a
  draw the third time that a position comes up, with the same pieces, the same side to move and the
  same door, equally free to move. Otherwise the game goes on. Nothing is played after the end.
- Undoing a move gives back exactly the earlier game. Your undo goes back to just before your last
  move, if you've made one, and it's then your turn, even if the game had ended.
- A move, swing or undo that you make by hand can't crash, unless memory runs out. That doesn't cover
  drawing it, the opponent's search, or anything that asks the coach, including `p`.

**You and the opponent**
- Putting a piece down, or swinging the door, plays just that move if it's your turn and the move is
  allowed, and otherwise leaves the game as it was. You only ever hold a piece of your own.
- Moving the cursor, putting a piece back and watching a slam leave the game alone. Your army and your
  opponent's level stay the same throughout a game.
- Asked to move, the opponent makes one legal move if it's its turn, and otherwise none. Its search
  can't go on forever.
- On your turn, the prompt warns you whenever the other side's next move could win at once, were you to
  leave the board and the door alone. It does so even if a command has just been refused. It doesn't
  warn of a move that would leave you nothing but a losing slam, though the coach calls that a win in 1.
- Unless a command has just been refused, the prompt gives no false warning on your turn, says truly
  whether a finished game was won, lost or drawn, and gives no such verdict on an unfinished one. An
  answer to a refused command never outlasts a move or an undo.

**The coach**
- It finds a win in up to 3 exactly when one can be forced, counting the door's rest and the game's
  repetitions so far. It gives the least number of turns, and a move that wins in that many.
- Failing that, it gives a safe move if there is one, and otherwise one that no other move outlasts.
  The move that it advises is always allowed, and is safe whenever any move is.
- In a look-back, a turn of yours gets the first of these remarks that applies, if any: a missed win, a
  slip, or no safe move. A win counts as missed only if your move forces none within 3 turns, counting
  itself. A turn of theirs gets a remark exactly when they can win in 3. Any number of turns in a remark
  is right, and any move that it names does win or is safe.
- A hint is always the advice for the game as it stands, which depends on nothing else, and stays until
  the game changes. Asking changes neither the game nor the luck that varies the opponent's replies.
- A hint ends with "It draws the game. Press p to play it." exactly when its move draws at once, by
  taking both dishes or by repetition. Getting those words onto the screen is only tested.
- On your turn, playing the coach's move plays just the move that a hint would give. The game, the
  cursor and the opponent's luck end up as if you'd made it by hand. At any other time, it changes
  nothing.
- A look-back's remark is about the turn that it's on, in the game as it stood then. Looking for an
  earlier remark stops at the nearest one on a turn of yours, and stays put only if there's none.
- Playing on from an earlier turn keeps exactly the turns before it, and the game is then unfinished.

## What's only tested
- The pieces' heights, where they start and who goes first.
- That the opponent plays well and at the chosen level, keeps to its budget, and takes a draw when
  it's behind but not when it's ahead. Its search is compared with a plain one, which plays each line
  out as a game.
- The keys, the cursor, picking up a piece, the menu, pausing, and the other words on the screen, such
  as why a move was refused or how a game was won.
- When the two questions are asked, what they say and how they're answered, and that one that you turn
  down changes nothing, including the opponent's replies.
- That the warning, a refusal and a hint are all on a screen of 79 by 24.
- That following the advice beats Mild, in four games. By hand, it won 193 of 200.
- The coach's other words, where a hint puts the cursor, and a look-back's steps, keys and screen,
  including that the opponent waits, that its replies don't change, and that you play on from the turn
  shown.
- That `p` works only on the board, and that whole games with it show the same screens and get the
  same replies as by hand, in two games.
- That the coach is quick enough in a game of 100 turns. By hand, a hint, a step or Tab took at most
  0.2 s in 40 such games, and so did `p` at 112 points in a game of 1,000 turns.
- That keys typed during the opponent's search, or while its reply is held up, make no move, and that
  no other key is lost. Generated keys are compared with the same keys typed after the reply.
- The picture, the marks for the last move and for who would be shoved, and the slam's animation. Tests
  read generated boards back from the picture.
- The colors, with 16 and with 256, in xterm's default palette. Every piece, height, dot and shove mark
  has a contrast of at least 3 to 1 on every square, the armies share no color, and lit squares differ
  from unlit ones. The shelves, dishes and cursor are only checked to differ from their backgrounds.

Slams are also compared with a separate model, on generated boards and in random games. So are the
coach's advice and remarks, in generated endgames.

## What's checked at run time
Indexes and arithmetic that the compiler can't prove safe, such as some in the search and the drawing.
