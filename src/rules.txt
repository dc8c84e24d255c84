HOW TO PLAY

Get any piece onto the other side's butter dish. Take turns to do one of these:

  MOVE   a piece to an empty square on the half where it stands. Height 1 steps
         any way, 2 steps diagonally, and 3 steps up, down or sideways.
  SWING  the door shut, or open. It can't move on two turns in a row.
  CROSS  while the door is shut, to the empty square that a piece faces, as
         from B2 to b2. Nobody can cross straight onto a dish.

As the door shuts, facing pieces meet. The taller shoves the shorter, friend or
foe, away from the hinge by their difference in height, along with whatever is
in its way. All shoves happen at once. A piece that's pushed off the end of its
shelf is captured, and one that's pushed onto the enemy's dish wins.
While the door is open, › » and ✗ mark who would slide one, slide two or fall.

With no pieces or no move, you lose. If a position comes up three times, or one
slam takes both dishes, it's a draw.

  arrows or hjkl  cursor    Enter or Space  pick up, put down    Esc  put back
  Tab  next piece or dot    f  jump to the facing square         d  swing door
  u  undo   c  hint   p  play the hint   r  look back   n  new game   q  quit
