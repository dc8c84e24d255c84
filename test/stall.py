#!/usr/bin/env python3
# Stops the built program's terminal from taking output during the opponent's turn, and types a move.
# The tests in src/type_ahead.tests do much more of this, but on a fake terminal.
import fcntl, os, pty, re, select, struct, subprocess, termios, time

REPAINT = b"\x0c"  # Otherwise only the cells that have changed are sent.


def read_until(terminal, pattern):
    output = b""
    while not (found := re.search(pattern, output)):
        assert select.select([terminal], [], [], 30)[0], f"it didn't show {pattern}"
        output += os.read(terminal, 65536)
    return found


def read_waiting(terminal):
    output = b""
    while select.select([terminal], [], [], 0.05)[0]:
        output += os.read(terminal, 65536)
    return output


# Returns none if this script was held up until the reply had been drawn.
def turns_after_stall(terminal, programs_end, keys):
    read_until(terminal, b"Condiments")
    os.write(terminal, b"\r\rh\r")
    thinking = read_until(terminal, b"thinking").string
    termios.tcflow(programs_end, termios.TCOOFF)
    if b"Your turn" in thinking.partition(b"thinking")[2] + read_waiting(terminal):
        return None

    time.sleep(1)
    os.write(terminal, keys)
    time.sleep(0.2)
    termios.tcflow(programs_end, termios.TCOON)
    read_until(terminal, b"Your turn")
    os.write(terminal, b"rk" + REPAINT)
    return int(read_until(terminal, rb"Turn 1 of (\d+) ")[1])


def try_keys(keys):
    terminal, programs_end = pty.openpty()
    fcntl.ioctl(programs_end, termios.TIOCSWINSZ, struct.pack("HHHH", 24, 79, 0, 0))
    program = subprocess.Popen(
        [os.environ["PROGRAM"]],
        stdin=programs_end,
        stdout=programs_end,
        start_new_session=True,
        preexec_fn=lambda: fcntl.ioctl(0, termios.TIOCSCTTY, 0),
    )
    try:
        return turns_after_stall(terminal, programs_end, keys)
    finally:
        program.kill()
        program.wait()


for keys in [b"d", b"p", b"\rl\r"]:
    turns = try_keys(keys) or try_keys(keys) or try_keys(keys)
    assert turns == 2, f"after {keys} in a stall, the game has {turns} turns"
