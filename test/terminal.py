"""Runs the built program, $PROGRAM, on a pseudo-terminal, for the scripts in this folder."""
import fcntl
import os
import pty
import resource
import select
import signal
import struct
import termios
import time

REDRAW = b"\x0c"  # Ctrl-L


class Terminal:
    """A window with the program in it. The end of a `with` kills a program that's still running."""

    def __init__(self, table_file, columns=80):
        self.process, self.keyboard = pty.fork()
        if self.process == 0:
            fcntl.ioctl(0, termios.TIOCSWINSZ, struct.pack("4H", 24, columns, 0, 0))
            signal.signal(signal.SIGHUP, signal.SIG_DFL)  # The tests may be running under nohup.
            resource.setrlimit(resource.RLIMIT_CORE, (0, 0))  # SIGQUIT would leave a core file.
            os.execv(os.environ["PROGRAM"], ["albums", table_file])

        self.exit_code = None
        self.wait_for("Family")

    def __enter__(self):
        return self

    def __exit__(self, *_):
        if self.exit_code is None:
            self.send_signal(signal.SIGKILL)
            self.close()

    def type(self, keys):
        os.write(self.keyboard, keys.encode())

    def wait_for(self, text, seconds=30):
        """Only the cells that change are sent, so the text should be a single word."""
        deadline = time.monotonic() + seconds
        screen = b""
        while text.encode() not in screen:
            left = max(deadline - time.monotonic(), 0)
            assert select.select([self.keyboard], [], [], left)[0], f"no {text} in {screen}"
            screen += os.read(self.keyboard, 65536)

    def press(self, keys, expected, seconds):
        """Types the keys on a cleared screen, waits for the text, and says how long that took."""
        start = time.monotonic()
        os.write(self.keyboard, keys.encode() + REDRAW)
        self.wait_for(expected, seconds)
        print(f"{expected}: {time.monotonic() - start:.2f} s")

    def send_signal(self, number):
        os.kill(self.process, number)

    def read_to_end(self):
        """Returns all that the program prints from now until it ends."""
        printed = []
        try:
            while chunk := os.read(self.keyboard, 65536):
                printed.append(chunk)
        except OSError:
            pass  # On Linux, this is how a read says that the program has closed the terminal.

        return b"".join(printed)

    def close(self):
        """Closes the window, and returns the exit code, or minus the signal that ended the run."""
        os.close(self.keyboard)
        self.exit_code = os.waitstatus_to_exitcode(os.waitpid(self.process, 0)[1])
        return self.exit_code


def with_unsaved_letters(table):
    """Opens the table, has something else add a blank line to the file, and adds Letters."""
    with open("family.json", "w") as file:
        file.write(table)

    terminal = Terminal("family.json")
    with open("family.json", "a") as file:
        file.write("\n")

    terminal.type("aLetters\r")
    terminal.wait_for("saved")
    return terminal
