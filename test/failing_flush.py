#!/usr/bin/env python3
"""Has strace fail each flush of the built program in turn, and reads what's left on the terminal.

The simulated terminal doesn't show what Stet's runtime prints.
"""
import os
import subprocess
import sys

from at_the_loom import RUNNER, Loom, quit_at, write_draft

LEAVE_SCREEN = b"\x1b[?1049l"


def ending(failing):
    """Steps from pick 4 to 9, jumps to 2 and quits. Returns the exit code and the last words."""
    name = f"flush{failing}"
    write_draft(name, RUNNER)
    quit_at(name, 4)

    # strace counts each thread's flushes apart, so the first four steps may be out of its reach.
    strace = ["strace", "-f", "-o", "calls", "-e", f"inject=fsync:error=EIO:when={failing}"]
    with Loom(name, under=strace) as loom:
        loom.output = os.read(loom.keyboard, 1)
        if loom.output == b"\x1b":  # It has started, and is opening its screen.
            loom.type("     g2\rq")
        code = loom.finish()
    return code, loom.output.split(LEAVE_SCREEN)[-1].decode().replace(name, "a")


if subprocess.run("strace -o calls true", shell=True).returncode != 0:
    with open(os.environ["SKIP_FILE"], "w") as file:
        file.write("strace can't run here")
    sys.exit()

cause = '"a.bookmark": the system reported an error'
unsaved = f"loom: can't save the bookmark: {cause}. The last place saved was"
at_start = (1, f"loom: can't use the bookmark: {cause}\r\n")
in_jump = (1, f"{unsaved} pick 2, and the last one shown was pick 9.\r\n")
at_pick = {pick: (1, f"{unsaved} pick {pick}.\r\n") for pick in [4, 5, 6, 7, 8, 9, 2]}
required = {(0, ""), at_start, in_jump, at_pick[8], at_pick[9], at_pick[2]}

# With a plus, every later flush fails too.
for later in ["", "+"]:
    endings = {ending(f"{number}{later}") for number in range(1, 14)}
    assert required <= endings <= required | set(at_pick.values()), endings ^ required
