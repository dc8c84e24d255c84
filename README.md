# The Fridge Door Siege

A capture game on a hinged board, played against the computer in a terminal. The condiments in the
door are besieging the leftovers on the shelves. Slam the door, shove the short, and steal the butter.

    stet build && tmp/main

It needs a terminal of at least 79 by 24 that shows Unicode. It uses 256 colors, or none with
`NO_COLOR`. Choose an army and one of three opponents, and press Enter.

## The rules
Get any piece onto the other side's butter dish. The condiments go first. On your turn, do one thing:

- **Move** a piece to an empty square on the half where it stands.
- **Swing** the door shut, or open. It can't move on two turns in a row.
- **Cross,** while the door is shut, to the empty square that a piece faces, as from B2 to b2. Nobody
  can cross straight onto a dish.

| Height | Condiments | Leftovers | Moves one step |
|-|-|-|-|
| 1 | 4 soy sachets | 4 dumplings | in any direction |
| 2 | 2 mustards | 2 rice tubs | diagonally |
| 3 | the ketchup | the soup flask | up, down or sideways |

As the door shuts, facing pieces meet. The taller shoves the shorter, friend or foe, away from the
hinge by their difference in height, along with whatever is in its way. All shoves happen at once. A
piece that's pushed off the end of its shelf is captured, and one that's pushed onto the enemy's dish
wins. While the door is open, `›`, `»` and `✗` mark who would slide one square, slide two or fall.

With no pieces or no move, you lose. If a position comes up three times, or one slam takes both
dishes, it's a draw.

A tip: nothing is taller than the piece that guards the dish, but it can be rammed. Get a short piece
in front of it, and shove that onto the dish with a piece of height 2.

## Keys
| Key | What it does |
|-|-|
| Arrows, or `h` `j` `k` `l` | Move the cursor |
| Enter or Space | Pick up a piece, or put it down |
| Esc | Put it back |
| Tab | Jump to your next piece, or to the held piece's next target |
| `f` | Jump to the facing square |
| `d` | Swing the door |
| `u` | Take back your last move |
| `n`, `?`, `q` | New game, rules, quit |

## What's proved
- Each door square meets exactly one shelf square, which meets it back.
- After a slam, each piece is where the shoving rule puts it, going only by the board before the slam.
  It's lost only if that's past the end of its shelf. No piece appears from nowhere, moves toward the
  hinge or passes another.
- Opening the door moves no piece, and a move or a crossing moves just one, to an empty square.
- A game accepts exactly the moves that the rules allow, until it's over. The door never moves on two
  turns in a row, even after an undo.
- Reaching the other side's dish ends the game, with a win unless both dishes fall at once. Nothing is
  played after that.
- Whenever the search returns in an unfinished game, it gives a legal move.

## What's only tested
The other endings, where the pieces start, that the search considers every move and
plays well, the warnings, the screen and the keys. Slams are also compared with a separate model, on
generated boards and in random games. Indexes and arithmetic that the compiler can't prove safe are
checked at run time.
