"""Runs the built indexer, whose path is in INDEXER, from the project's folder."""

import os
import subprocess
import tempfile
import unittest
from pathlib import Path

SAMPLE_TABLE = Path("sample/mongolian.table").read_bytes()
SAMPLE_TEXT = Path("sample/text.txt").read_bytes()
LOOPS = b"letter o o\nletter u u\nshapes loop\nrule o u -> loop\n"
ORDU = "\u1823\u1837\u1833\u1824"


def run(table, text, *arguments):
    """Returns the exit status and the lines of each output."""
    with tempfile.TemporaryDirectory() as folder:
        Path(folder, "table").write_bytes(table)
        Path(folder, "text").write_bytes(text)
        command = [os.path.abspath(os.environ["INDEXER"]), "table", "text", *arguments]
        done = subprocess.run(command, cwd=folder, capture_output=True, timeout=120)
        assert Path(folder, "text").read_bytes() == text, "the text was changed"
    return done.returncode, done.stdout.decode().splitlines(), done.stderr.decode().splitlines()


def shown(word):
    return " ".join([word] + [f"{ord(char):04X}" for char in word])


class IndexerTest(unittest.TestCase):
    def test_finds_look_alikes_as_they_were_typed(self):
        expected = [
            shown(ORDU),
            "  key: crown.loop.r.flap.round.",
            "  found on line 1: " + shown(ORDU),
            "  found on line 2: " + shown("\u1824\u1837\u1832\u1824"),
            "  found on line 3: " + shown("\u1823\u1837\u1833\u1823"),
            "  also typed: " + shown("\u1823\u1837\u1832\u1823"),
            "  (shortened: there are more spellings)",
        ]
        self.assertEqual(run(SAMPLE_TABLE, SAMPLE_TEXT, "1", ORDU), (0, expected, []))

    def test_a_whole_list_has_no_note(self):
        expected = ["o 006F", "  key: loop.", "  also typed: u 0075"]
        self.assertEqual(run(LOOPS, b"", "1", "o"), (0, expected, []))

    def test_damaged_words_are_reported_and_the_rest_are_indexed(self):
        status, out, errors = run(LOOPS, b"\xef\xbb\xbfo ox\r\n\xe1\xa0 u", "0", "o")
        self.assertEqual(status, 0)
        self.assertEqual(out[2:4], ["  found on line 1: o 006F", "  found on line 2: u 0075"])
        self.assertEqual(errors, [
            "line 1: a word isn't indexed: the table has no rule for U+0078",
            "line 2: a word isn't indexed: the word isn't UTF-8",
        ])

    def test_refusals(self):
        self.assertEqual(
            run(b"shapes", b"", "1", "o"), (1, [], ["table: line 1: expected a shape's name"]))
        self.assertEqual(
            run(LOOPS, b"", "1", "x"),
            (1, [], ["can't search for x: the table has no rule for U+0078"]))
        for limit in ["-1", "", "1x", str(2**64)]:
            self.assertEqual(
                run(LOOPS, b"", limit, "o"), (2, [], ["usage: indexer TABLE TEXT LIMIT WORD..."]))

    def test_a_large_text(self):
        status, out, errors = run(SAMPLE_TABLE, SAMPLE_TEXT * 20_000, "0", ORDU)
        self.assertEqual((status, errors), (0, []))
        self.assertEqual(sum(line.startswith("  found") for line in out), 60_000)

    def test_a_very_long_word(self):
        word = "o" * 100_000
        status, out, errors = run(LOOPS, b"", "2", word)
        self.assertEqual((status, errors), (0, []))
        self.assertEqual([line.split()[2] for line in out[2:4]], [word[1:] + "u", word[2:] + "uo"])
        self.assertEqual(out[4:], ["  (shortened: there are more spellings)"])

    def test_a_very_long_list(self):
        status, out, errors = run(LOOPS, b"", str(2**64 - 1), "o" * 16)
        self.assertEqual((status, errors), (0, []))
        self.assertEqual((len(out[2:]), len(set(out[2:]))), (2**16 - 1, 2**16 - 1))


if __name__ == "__main__":
    unittest.main()
