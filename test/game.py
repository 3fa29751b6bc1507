"""Runs the built program, $PROGRAM, on a terminal of its own, and reads its screen."""
import codecs
import fcntl
import os
import pty
import re
import select
import signal
import struct
import subprocess
import termios
import time

KEYS = "? help q quit"
PIECE = re.compile(r"\x1b\[([^@-~]*)([@-~])|([^\x1b])", re.S)


class Game:
    def __init__(self, *arguments, under=(), stderr=None, has_home=True):
        self.keyboard, terminal = pty.openpty()
        fcntl.ioctl(terminal, termios.TIOCSWINSZ, struct.pack("4H", 24, 80, 0, 0))
        # The home folder is the script's own, so a player's save is out of reach.
        home = {"HOME": os.getcwd()} if has_home else {}
        self.process = subprocess.Popen(
            [*under, os.environ["PROGRAM"], *arguments],
            stdin=terminal,
            stdout=terminal,
            stderr=stderr or terminal,
            env={**home, "TERM": "xterm", "LANG": "C.UTF-8"},
            start_new_session=True,
            preexec_fn=lambda: fcntl.ioctl(0, termios.TIOCSCTTY, 0),
        )
        self.terminal_name = os.ttyname(terminal)
        os.close(terminal)
        self.cells, self.row, self.column, self.unread = {}, 0, 0, ""
        self.decoder = codecs.getincrementaldecoder("utf-8")()
        self.press("", KEYS)

    def draw(self):
        self.unread += self.decoder.decode(os.read(self.keyboard, 65536))
        at = 0
        while piece := PIECE.match(self.unread, at):
            numbers, command, char = piece.groups()
            at = piece.end()
            if command == "H":
                row, _, column = numbers.partition(";")
                self.row, self.column = int(row or 1) - 1, int(column or 1) - 1
            elif command == "K":
                self.cells.update({(self.row, column): " " for column in range(self.column, 80)})
            elif char:
                self.cells[self.row, self.column] = char
                self.column += 1
        self.unread = self.unread[at:]

    def screen(self):
        rows = ("".join(self.cells.get((row, at), " ") for at in range(80)) for row in range(24))
        return "\n".join(" ".join(row.split()) for row in rows)

    def forget_screen(self):
        self.cells = {}

    def press(self, keys, expected):
        os.write(self.keyboard, keys.encode())
        deadline = time.monotonic() + 30
        while expected not in self.screen():
            assert time.monotonic() < deadline, f"no {expected!r} in\n{self.screen()}"
            if select.select([self.keyboard], [], [], 1)[0]:
                self.draw()

    def watch(self, seconds):
        deadline = time.monotonic() + seconds
        while (left := deadline - time.monotonic()) > 0:
            if select.select([self.keyboard], [], [], left)[0]:
                self.draw()

    def end(self):
        try:
            while select.select([self.keyboard], [], [], 30)[0] and os.read(self.keyboard, 65536):
                pass
        except OSError:
            pass  # On Linux, this is how a read says that the program has closed the terminal.
        os.close(self.keyboard)
        return self.process.wait(30)

    def quit(self):
        os.write(self.keyboard, b"q")
        return self.end()

    def press_ctrl_c(self):
        os.write(self.keyboard, b"\x03")
        assert self.end() == 130

    def kill(self):
        self.process.kill()
        self.end()

    def hang_up(self):
        os.close(self.keyboard)
        assert self.process.wait(30) == -signal.SIGHUP

    def terminate(self):
        self.process.terminate()
        assert self.end() == -signal.SIGTERM

    def interrupt(self):
        self.process.send_signal(signal.SIGINT)
        assert self.end() == -signal.SIGINT

    def kill_after_a_second(self):
        self.watch(1)
        self.kill()

    def terminate_while_stalled(self):
        """The terminal takes no more output, as on a connection that has hung."""
        terminal = os.open(self.terminal_name, os.O_RDWR | os.O_NOCTTY)
        termios.tcflow(terminal, termios.TCOOFF)
        os.close(terminal)
        self.process.terminate()
        time.sleep(2)
        self.kill()
