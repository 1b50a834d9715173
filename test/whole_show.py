#!/usr/bin/env python3
"""Plays a whole show in the built program, PROGRAM, on a pseudo-terminal, as the README says to."""
import fcntl
import os
import pty
import select
import struct
import subprocess
import termios

PROGRAM = os.environ["PROGRAM"]


def play(seed, keys):
    """Types the keys once the help is up, and returns the exit code and all that was drawn."""
    ours, theirs = pty.openpty()
    fcntl.ioctl(theirs, termios.TIOCSWINSZ, struct.pack("HHHH", 24, 80, 0, 0))
    child = subprocess.Popen([PROGRAM, "--seed", seed], stdin=theirs, stdout=theirs, stderr=theirs)
    os.close(theirs)
    output = b""
    try:
        while True:
            assert select.select([ours], [], [], 30)[0], f"it stopped drawing: {output[-500:]}"
            try:
                chunk = os.read(ours, 65536)
            except OSError:  # Linux reports the other end's exit this way.
                break
            if not chunk:
                break
            output += chunk
            if keys and b"How to play" in output:
                os.write(ours, keys.encode())
                keys = ""
        return child.wait(30), output.decode()
    finally:
        child.kill()
        os.close(ours)


# Seed 1's first caller has the year of a cover. Its original is the fourth link on its entry.
DOWN = "\x1b[B"
code, output = play("1", "\r123\r" + DOWN * 3 + "pyn" + "gyn" * 7 + "q")
assert code == 0, code
assert "Listener tally: 1,300. For the same show, use --seed 1" in output, output[-500:]

# The same call, by a pasted title with a letter too many, which Ctrl-H takes off.
PASTE = "\x1b[200~Canary Bluesx\r\n\x1b[201~"
code, output = play("1", "\r123/" + PASTE + "\x08\r\r" + DOWN * 3 + "pyqy")
assert code == 0 and "Listener tally: 2,000." in output, output[-500:]

# The same call from the Suspects shelf: name the cover, cross it off, and play the original.
code, output = play("1", "\rsmx" + DOWN + "pyn" + "gyn" * 7 + "q")
assert code == 0 and "Listener tally: 1,500." in output, output[-500:]

# Seed 1 with every question asked, and then the one suspect played.
code, output = play("1", "\r" + "4y5y6yspyn" * 8 + "q")
assert code == 0 and "Listener tally: 2,800." in output, output[-500:]

# Seed 4's first caller has two sharp questions, and can still be heard out.
code, output = play("4", "\r4y5y6yspyqy")
assert code == 0 and "Listener tally: 1,200." in output, output[-500:]

# The keypad's 5 cancels the offer to give up.
code, output = play("1", "\rg\x1b[Eyg\x1bOEyqy")
assert code == 0 and "Listener tally: 1,000." in output, output[-500:]

largest = str(2**64 - 1)
code, output = play(largest, "\r" + "4y5y6ygyn" * 8 + "q")
assert code == 0 and f"Listener tally: 200. For the same show, use --seed {largest}" in output

for bad in [str(2**64), "-1", "tuesday"]:
    refused = subprocess.run([PROGRAM, "--seed", bad], capture_output=True, text=True, timeout=30)
    assert refused.returncode == 2 and "--seed" in refused.stderr, refused
