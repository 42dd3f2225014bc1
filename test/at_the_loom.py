#!/usr/bin/env python3
"""Types into the built program, $PROGRAM, on a pseudo-terminal, and reads its bookmark directly."""
import fcntl
import os
import pty
import re
import select
import shutil
import signal
import struct
import subprocess
import termios
import time
import zlib

PATIENCE = 60
ROWS, COLUMNS = 24, 120
RUNNER = "[hem: 1 2] x2 [rose: 3 4 5] x2 tabby(1 2) [@hem]"


class Loom:
    """One copy of the program, on a terminal of its own."""

    def __init__(self, name, under=()):
        self.keyboard, terminal = pty.openpty()
        fcntl.ioctl(terminal, termios.TIOCSWINSZ, struct.pack("4H", ROWS, COLUMNS, 0, 0))
        self.usual_modes = self.modes()
        command = [*under, os.environ["PROGRAM"], f"{name}.draft", f"{name}.bookmark"]
        self.process = subprocess.Popen(command, stdin=terminal, stdout=terminal, stderr=terminal)
        os.close(terminal)
        self.output = b""

    def __enter__(self):
        return self

    def __exit__(self, *_):
        self.process.kill()
        self.process.wait()
        os.close(self.keyboard)

    def modes(self):
        """The terminal's settings, such as its line editing and echo."""
        return termios.tcgetattr(self.keyboard)

    def type(self, keys):
        os.write(self.keyboard, keys.encode())

    def screen(self):
        """Replays the output. Of its escape sequences, only the cursor's moves matter here."""
        rows = [[" "] * COLUMNS for _ in range(ROWS)]
        row = column = 0
        pieces = r"\x1b\[(\d+);(\d+)H|\x1b\[[?\d;]*[a-zA-Z]?|(.)"
        for to_row, to_column, char in re.findall(pieces, self.output.decode(errors="ignore")):
            if to_row:
                row, column = int(to_row) - 1, int(to_column) - 1
            elif char and column < COLUMNS:
                rows[row][column] = char
                column += 1
        return "\n".join("".join(cells) for cells in rows)

    def expect(self, text):
        while text not in self.screen():
            assert select.select([self.keyboard], [], [], PATIENCE)[0], (text, self.screen())
            self.output += os.read(self.keyboard, 65536)

    def finish(self):
        """Reads the rest of the output, and returns the exit code."""
        try:
            while select.select([self.keyboard], [], [], PATIENCE)[0]:
                self.output += os.read(self.keyboard, 65536)
        except OSError:
            pass  # Linux says this when the program has closed the terminal.
        return self.process.wait(PATIENCE)


def write_draft(name, text):
    with open(f"{name}.draft", "w") as file:
        file.write(text)


def sound_slots(name):
    """Returns (counter, picks woven, offset) for each sound slot, the newest first."""
    with open(f"{name}.bookmark", "rb") as file:
        contents = file.read()
    slots = []
    for offset in (0, 4096):
        record = contents[offset : offset + 36].ljust(36, b"\0")
        _, _, counter, _, woven, checksum = struct.unpack("<4sIQQQI", record)
        if checksum == zlib.crc32(record[:32]):
            slots.append((counter, woven, offset))
    return sorted(slots, reverse=True)


def wait_for_places(name, places):
    deadline = time.monotonic() + PATIENCE
    while [woven for _, woven, _ in sound_slots(name)] != places:
        assert time.monotonic() < deadline, sound_slots(name)
        time.sleep(0.01)


def test_kill_lock_and_damage():
    write_draft("scarf", "[1 2 [3 4] x2] x10")
    with Loom("scarf") as first:
        first.expect("Which pick")
        first.type("10\r   \x7f")
        wait_for_places("scarf", [11, 12])
        with Loom("scarf") as second:
            assert second.finish() == 1 and b"another copy" in second.output

    # The first copy was killed, so its lock has gone. Now tear the step backward.
    with open("scarf.bookmark", "r+b") as file:
        file.seek(sound_slots("scarf")[0][2] + 20)
        file.write(b"torn")
    with Loom("scarf") as loom:
        loom.expect("Pick 13 of 60")
        loom.expect("Check the cloth. A save was damaged")
        time.sleep(2)  # Enter does nothing in a warning's first second.
        loom.type("\x7f\rq")
        assert loom.finish() == 0

    with Loom("scarf") as loom:
        loom.expect("Pick 12 of 60")
        loom.type("q")
        assert loom.finish() == 0 and "Check the cloth" not in loom.screen()
    assert os.path.getsize("scarf.bookmark") == 8192


def test_large_draft():
    """A million picks written out, inside repeats that are nested as deep as they can be."""
    write_draft("huge", "[" * 100 + "1+3 2+4\n" * 500_000 + "]" * 99 + "] x1000000000")
    last = 10**15
    with Loom("huge") as loom:
        loom.expect("Which pick")
        loom.type(f"{last}\r\x7fq")
        assert loom.finish() == 0
    with Loom("huge") as loom:
        loom.expect(f"Pick {last - 1} of {last}")
        loom.expect("Press 1+3")
        loom.type("g2\r")
        loom.expect(f"Pick 2 of {last}")
        loom.expect("Press 2+4")


def test_going_across_the_longest_draft():
    last = 2**56
    write_draft("longest", f"[1 2] x{last // 2}")
    with Loom("longest") as loom:
        loom.expect("Which pick")
        loom.type(f"1\rg{last + 1}\r")
        loom.expect("The draft has no such pick.")
        loom.type("\x1b")
        loom.expect(f"Pick 1 of {last}")
        loom.type(f"g{last}\r")
        loom.expect(f"Pick {last} of {last}")
        assert [woven for _, woven, _ in sound_slots("longest")] == [last - 1, last - 1]


def test_short_draft_of_many_picks():
    lines = ["[n0: 3 4 5]"] + [f"[n{n + 1}: [@n{n}] [@n{n}] reversed]" for n in range(40)]
    write_draft("doubled", "\n".join(lines) + " tabby(1 2)")
    total = 9895604649981
    with Loom("doubled") as loom:
        loom.expect(f"from 1 to {total}?")
        loom.type("3298534883326")
        loom.expect("That pick is 1  tabby")
        loom.type("\x7f" * 13 + f"{total - 1}\r")
        loom.expect("Press 2  tabby")
        loom.type(" ")
        loom.expect(f"Pick {total} of {total}")
        loom.expect("Press 3")


def test_large_draft_with_tabby():
    """A million picks, reversed at every depth. The last turn depends on a bare pick far back."""
    rose = "[rose: 5 [" + "3 4\n" * 500_000 + "6] tabby(1 2)] reversed"
    write_draft("overshot", rose + "[" * 98 + "[@rose] x1000000000" + "] reversed" * 98)
    total = 2_000_003 * 1_000_000_001
    with Loom("overshot") as loom:
        loom.expect("Which pick")
        loom.type(f"{total}\r\x7f")
        loom.expect(f"Pick {total - 1} of {total}")
        loom.expect("Press 1  tabby")


def quit_at(name, pick):
    with Loom(name) as loom:
        loom.expect("Which pick")
        loom.type(f"{pick}\rq")
        assert loom.finish() == 0


def pick_after_typing_ahead(keys, draft=RUNNER):
    """Types while a run starts at pick 10. Its draft is a pipe, which holds it up meanwhile."""
    write_draft("ahead", draft)
    quit_at("ahead", 10)
    os.remove("ahead.draft")
    os.mkfifo("ahead.draft")
    with Loom("ahead") as loom:
        with open("ahead.draft", "w") as pipe:
            loom.type(keys)
            time.sleep(0.05)  # The terminal takes its keys a moment after they're written.
            pipe.write(draft)
        loom.expect("q: quit")
        loom.type("q")
        assert loom.finish() == 0

    pick = sound_slots("ahead")[0][1] + 1
    os.remove("ahead.draft")
    os.remove("ahead.bookmark")
    return pick


def test_keys_while_it_starts():
    """A simulated terminal has no line mode, in which Backspace rubs out the key before it."""
    assert pick_after_typing_ahead("\x7f\x7f\x7f") == 7
    assert pick_after_typing_ahead("\x7f ") == 10
    assert pick_after_typing_ahead("\r  ") == 12
    assert pick_after_typing_ahead("\x7f", "1 2 3 4 " * 250_000) == 9


def test_no_key_disturbs_the_steps_around_it_while_it_starts():
    steps = {" ": 1, "\x1b[C": 1, "\x1b[B": 1, "\x1b[6~": 1}
    steps |= {"\x7f": -1, "\x08": -1, "\x1b[D": -1, "\x1b[A": -1, "\x1b[5~": -1}

    # Line mode has uses for many control keys. Only Ctrl-C and Ctrl-Z stop the program.
    others = {chr(code): 0 for code in range(32) if chr(code) not in "\x03\x1a"}
    for key, step in (others | steps).items():
        assert pick_after_typing_ahead(f" {key} ") == 12 + step, repr(key)

    assert pick_after_typing_ahead("g1\x1bg15\x7f6\r ") == 17


def test_the_terminal_gets_its_modes_back():
    def expect_exit(loom, code):
        assert loom.finish() == code and loom.modes() == loom.usual_modes

    write_draft("unclosed", "[1 2")
    with Loom("unclosed") as loom:
        expect_exit(loom, 1)

    write_draft("modes", RUNNER)
    with Loom("modes") as first:
        first.expect("Which pick")
        assert first.modes() != first.usual_modes
        with Loom("modes") as second:
            expect_exit(second, 1)
        first.type("3\rq")
        expect_exit(first, 0)

    with Loom("modes") as loom:
        loom.expect("Pick 3 of 18")
        loom.process.terminate()  # This comes in the screen's first second.
        expect_exit(loom, -signal.SIGTERM)


def test_only_its_bytes_can_change_a_bookmark():
    write_draft("handled", RUNNER)
    quit_at("handled", 3)
    with Loom("handled") as loom:
        loom.expect("Pick 3 of 18")
        os.utime("handled.bookmark")
        os.chmod("handled.bookmark", 0o600)
        os.link("handled.bookmark", "link")
        shutil.copyfile("handled.bookmark", "copy")
        shutil.copyfile("copy", "handled.bookmark")
        loom.type(" ")
        loom.expect("Pick 4 of 18")


def test_the_lock_holds_through_a_link():
    write_draft("linked", RUNNER)
    quit_at("linked", 3)
    with Loom("linked") as first:
        first.expect("Pick 3 of 18")
        for name, make_link in [("soft", os.symlink), ("hard", os.link)]:
            write_draft(name, RUNNER)
            make_link("linked.bookmark", f"{name}.bookmark")
            with Loom(name) as second:
                assert second.finish() == 1
                assert second.output.decode() == f"loom: another copy is using {name}.bookmark\r\n"


if __name__ == "__main__":
    test_kill_lock_and_damage()
    test_large_draft()
    test_going_across_the_longest_draft()
    test_short_draft_of_many_picks()
    test_large_draft_with_tabby()
    test_keys_while_it_starts()
    test_no_key_disturbs_the_steps_around_it_while_it_starts()
    test_the_terminal_gets_its_modes_back()
    test_only_its_bytes_can_change_a_bookmark()
    test_the_lock_holds_through_a_link()
