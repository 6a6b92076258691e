"""Runs the built program, $PROGRAM, on a pseudo-terminal."""
import fcntl
import os
import pty
import select
import struct
import subprocess
import termios


def run(arguments, steps, command=os.environ["PROGRAM"], exit_code=0):
    """For each step, waits for its text to be drawn and then types its keys, after calling any
    functions that come between. Returns what was drawn from the last step on."""
    keyboard, terminal = pty.openpty()
    fcntl.ioctl(terminal, termios.TIOCSWINSZ, struct.pack("4H", 24, 80, 0, 0))
    program = subprocess.Popen([command, *arguments], preexec_fn=lambda: os.login_tty(terminal))
    try:
        for text, *actions, keys in steps:
            drawn = b""
            while text.encode() not in drawn:
                assert select.select([keyboard], [], [], 30)[0], (text, drawn)
                drawn += os.read(keyboard, 4096)
            for action in actions:
                action()
            os.write(keyboard, keys.encode())

        # It can't end while the terminal's buffer is full, so keep reading.
        for _ in range(300):
            if program.poll() is not None:
                break
            if select.select([keyboard], [], [], 0.1)[0]:
                drawn += os.read(keyboard, 4096)
        assert program.poll() == exit_code
        while select.select([keyboard], [], [], 0)[0]:
            drawn += os.read(keyboard, 4096)
        return drawn
    finally:
        program.kill()
