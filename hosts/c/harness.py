"""What indexer_test.py and speed_test.py share. It needs the built indexer's path in INDEXER."""

import os
import subprocess
import tempfile
from pathlib import Path

SAMPLE_TABLE = Path("sample/mongolian.table").read_bytes()
SAMPLE_TEXT = Path("sample/text.txt").read_bytes()


def span(first, last):
    return "".join(map(chr, range(first, last + 1)))


# Where NOTES.md says that a text is split.
BREAKS = (
    " \t\n\v\f\r\ufeff" + span(0x1800, 0x1806) + "\u1808\u1809"
    + '!"(),.:;?[]'
    + "\u00a0\u00ab\u00bb\u201c\u201d\u2026\u2048\u2049"
    + span(0x3000, 0x3002) + span(0x3008, 0x3011) + "\u3014\u3015"
    + span(0xFE10, 0xFE19) + span(0xFE35, 0xFE48)
    + "\uff01\uff08\uff09\uff0c\uff1a\uff1b\uff1f"
)


def run(table, text, *arguments, fault=None):
    """Returns the exit status and the lines of each output.

    A table or a text that's None has no file. `fault` runs first, in the indexer's process.
    """
    with tempfile.TemporaryDirectory() as folder:
        for name, contents in [("table", table), ("text", text)]:
            if contents is not None:
                Path(folder, name).write_bytes(contents)
        command = [os.path.abspath(os.environ["INDEXER"]), "table", "text", *arguments]
        done = subprocess.run(command, cwd=folder, capture_output=True, timeout=120, preexec_fn=fault)
        assert text is None or Path(folder, "text").read_bytes() == text, "the text was changed"
    return done.returncode, lines_of(done.stdout), lines_of(done.stderr)


def lines_of(output):
    """Splits at line feeds alone, since a word may hold the other characters that can end a line."""
    return output.decode().removesuffix("\n").split("\n") if output else []
