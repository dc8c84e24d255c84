# The Fridge Door Siege

This is a board game that you play against the computer, in a terminal. The condiments in a fridge's
door are besieging the leftovers on its shelves, and each army is after the other's butter. Shutting
the door is called a *slam*. It brings the armies face to face, and tall pieces shove short ones.

## Your first move
You need a terminal of at least 79 columns by 24 rows that shows Unicode. The game looks best with 256
colors, makes do with 16, and uses none if `NO_COLOR` is set. Build it and start it like this:

    stet build && tmp/main

A menu appears. Press Enter to play the condiments against the easiest opponent. The board has four
shelves, and these are the top two, with the letters from its bottom edge:

      ╭─ DOOR ────────────────────────────╮ ╭─ FRIDGE ──────────────────────────╮
      │                                   │ │                                   │
    1 │                ▗█▖                │ │                ▄▄▄                │ 1
      │                █2█    ▟1▙         │ │         ▜1▛    ▜2▛                │
      │▀▀▀▀▀▀▀▀▀▀▀▀▀▀▀▀▀▀▀▀▀▀▀▀▀▀▀▀▀▀▀▀▀▀▀├o┤▀▀▀▀▀▀▀▀▀▀▀▀▀▀▀▀▀▀▀▀▀▀▀▀▀▀▀▀▀▀▀▀▀▀▀│
      │  ▗█▖                ┏     ┓       │ │       ╭     ╮                ▄▄▄  │
    2 │  ▟█▙                              │ │                              ███  │ 2
      │ ▁█3█▁               ┗ ▟1▙ ┛       │ │       ╰ ▜1▛ ╯               ▁▜3▛▁ │
      │ BUTTER▀▀▀▀▀▀▀▀▀▀▀▀▀▀▀▀▀▀▀▀▀▀▀▀▀▀▀▀│ │▀▀▀▀▀▀▀▀▀▀▀▀▀▀▀▀▀▀▀▀▀▀▀▀▀▀▀▀ BUTTER│

      ╰── E ──── D ──── C ──── B ──── A ──╯ ╰── a ──── b ──── c ──── d ──── e ──╯

Your pieces are in the door, on the left, and the hinge is in the middle. The number on a piece is its
height. A square is named by its letter and its shelf. The letters run outward from the hinge, and are
capitals in the door, so B2 *faces* b2. The cursor's heavy corners are on B2, and its light ones show
the square that it faces. The condiments' butter dish is on E2, and the leftovers' is on e2.

Press Enter to pick up the soy sachet on B2, and dots show where it can go. Then press Left, and Enter
to put it down. The screen says:

    The Leftovers are thinking…
    You moved the soy sachet from B2 to C2.
    The door is open. Shutting it makes facing pieces shove.
    C2: Your soy sachet, height 1. It moves one step in any direction.

Their reply comes about half a second later, and varies from game to game. Then it's your turn again.
Press `c` if you'd like a hint, `?` to read the rules or `q` to quit.

## The rules
You win by getting any piece onto the other side's butter dish. The condiments go first. On your turn,
you do one of these things:

- **Move** a piece to an empty square on the half where it stands. It may stand on your own dish.
- **Swing** the door shut, or open. It never moves by itself, and can't move on two turns in a row.
- **Cross,** while the door is shut, to the empty square that a piece faces, as from B2 to b2. Nobody
  can cross straight onto a dish.

| Height | Condiments | Leftovers | Moves one step |
|-|-|-|-|
| 1 | 4 soy sachets | 4 dumplings | in any direction |
| 2 | 2 mustards | 2 rice tubs | diagonally |
| 3 | the ketchup | the soup flask | up, down or sideways |

In a slam, facing pieces meet. The taller shoves the shorter, friend or foe, away from the hinge by
their difference in height, along with whatever is in its way. All shoves happen at once. A piece
that's pushed off the end of its shelf is captured, and one that's pushed onto the enemy's dish wins.

With no pieces or no move, you lose. It's a draw if one slam takes both dishes, or if a position comes
up three times, with the same pieces, the same side to move and the same door, equally free to move.
There's no other draw, however long a game goes without a capture.

Nothing is taller than the piece that guards a dish, but it can be rammed. Get a short piece in front
of it, and shove that onto the dish with a piece of height 2.

## What the screen tells you
While the door is open, `›`, `»` and `✗` mark who would slide one square, slide two or fall in a slam.

The last move's squares are lit, and have a `*` too, even without color. They're the square that a
piece left and the one that it went to, or after a slam, each that a piece was shoved to or fell from.

The first line under the board is the *prompt*. It says whose turn it is, why a move was refused or how
the game ended. It also warns you if the other side's next move could win at once, were you to leave
the board and the door alone. It doesn't warn of a move that would leave you only a losing slam.

## The menu and the opponents
In the menu, Left, Right or `a` changes your army, and Up, Down or `o` changes your opponent. Enter or
Space starts the game, `?` shows the rules and `q` quits. There are three opponents:

- **Mild** looks three turns ahead, counting both sides' turns, and is easily distracted.
- **Tangy** looks five turns ahead.
- **Fiery** looks up to nine turns ahead, as far as it can get in about a second.

If you open the menu during a game, Esc takes you back to it. Starting another game replaces the
current one **without asking**.

## Keys on the board
| Key | What it does |
|-|-|
| Arrows, or `h` `j` `k` `l` | Move the cursor |
| Enter or Space | Pick up a piece, or put it down |
| Esc | Put it back |
| Tab | Jump to your next piece, or to the held piece's next dot |
| `f` | Jump to the facing square |
| `d` | Swing the door |
| `u` | Take back your last move and the reply to it, even after the game has ended |
| `c` | Ask the coach for a hint |
| `p` | Play the coach's move |
| `r` | Look back over the game |
| `n`, `?`, `q` | Open the menu, show the rules, quit |

Nothing is saved, so `q` asks first if the game has a move of yours. Press `y` to go ahead, or any
other key to stay. The opponent waits for your answer. Ctrl-C quits without asking.

Enter, Space, `d` and `p` play nothing during the opponent's turn, until the terminal has taken its
whole reply, or the first frame of its slam. That holds however long the output is held up. But a slow
link may show the reply later than it takes it, and the game can't tell. A key that arrives in between
does count, and `u` takes its move back.

## The coach
A side *can win in N* if it can force a win within N of its own turns, whatever the other does. The
coach looks as far as 3, and goes by all the rules, so a draw by repetition is a way out. A move is
*safe* if it neither loses at once nor lets the other side win in 3. Only the winner's turns count, so
a move that leaves them nothing but a losing slam is a win in 1.

On your turn, `c` gives your quickest win, or else a safe move, or else the move that holds out
longest. It moves the cursor to that piece, and the hint stays until the game changes. If its move
would end the game in a draw, the hint says so.

`p` plays that move for you, whether or not you've asked for the hint. It's your move like any other,
so `u` takes it back.

`r` looks back over the game, during it or after the end, while the opponent waits. On each turn of
yours, the coach remarks on a missed win, or else a *slip*, which is an unsafe move when you had a safe
one, or else that no move was safe. A win counts as missed only if your move forces none within 3
turns, counting itself. On their turns, it points out where they could win.

| Key in a look-back | What it does |
|-|-|
| Left and Right, or `h` and `l` | Step one turn |
| Up and Down, or `k` and `j` | Jump to the start, or to now |
| Tab | Go to your nearest earlier turn that has a remark |
| Enter or Space | Play on from here, taking back the later turns |
| Esc or `r` | Return to the game as you left it |
| `n`, `?`, `q` | Open the menu, show the rules, quit |

Turns that are taken back can't be restored, so playing on from an earlier turn asks first, as `q` does.

## What's proved
`stet prove` shows that these hold in every game. They cover the commands and the prompt's text, and
not the keys or the screen. Only the last of them rules out a crash.

- **Slams.** Each door square meets exactly one shelf square. A slam puts each piece where the rule
  says, going only by the board before it. A piece is lost only off the end of its shelf, and none
  appears from nowhere.
- **Games.** A game accepts exactly the moves that the rules allow, and ends just when and how they
  say. The door never moves on two turns in a row. An undo gives back exactly the earlier game, and
  playing on from an earlier turn keeps exactly the turns before it.
- **Turns.** Putting a piece down or swinging the door plays just that move, if it's your turn and the
  move is allowed. Asked to move on its turn, the opponent makes one legal move, and its search ends.
- **The prompt.** On your turn, it warns of every threat to win at once. Unless a command has just been
  refused, it gives no false warning then, and says truly whether a game is over and who won.
- **The coach.** It chooses its move and its remarks just as described above, so it neither overlooks
  nor invents a win in up to 3 or a safe move. Asking changes neither the game nor the luck that varies
  the opponent's replies. Playing its move is just like making the hinted move by hand. A hint says that
  its move draws exactly when it does. Its other words, and where it puts the cursor, are only tested.
- **Crashes.** A move, swing or undo that you make by hand can't crash, unless memory runs out. That
  doesn't cover the drawing, the opponent's search or anything that asks the coach, including `p`.
  There, any index or sum that the compiler can't prove safe is checked as the program runs.

## What's only tested
`stet test --scripts` tries these on chosen and generated examples.

- **The setup.** Tests check the pieces' heights, where they start and who goes first.
- **The keys.** Tests type at every page and both questions. They check that a key typed during the
  search or a held-up reply makes no move, that no other key is lost, and that looking back or turning
  a question down changes nothing.
- **The screen.** Tests read back its words, the board, the marks and the slam's animation, and check
  that it fits. They measure the contrast of the pieces and marks in xterm's 16 and 256 colors.
- **Strength and speed.** The opponent's search is compared with a plain one, and is tested to play
  well, keep to its level and take a draw when it's behind but not when it's ahead. Following the coach
  beats Mild in four games, and the coach is timed in games of 100 turns.
