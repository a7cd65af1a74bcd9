"""Times searches on tables that are written out by neighbor.

It needs the paths of two built programs, in INDEXER and TIME_SEARCHES. test/speed.sh builds them, and runs this from
the project's folder.
"""

import os
import random
import re
import shutil
import subprocess
import tempfile
import unittest

from harness import BREAKS, SAMPLE_TABLE, SAMPLE_TEXT, run


def seconds_for(table, words):
    command = [os.environ["TIME_SEARCHES"], *words]
    return float(subprocess.check_output(command, input=table.encode(), timeout=120))


def instructions_for(table, words):
    with tempfile.TemporaryDirectory() as folder:
        command = ["valgrind", "--tool=callgrind", "--toggle-collect=search_each", f"--callgrind-out-file={folder}/out"]
        command += [os.environ["TIME_SEARCHES"], *words]
        done = subprocess.run(command, input=table.encode(), capture_output=True, check=True, timeout=120)
    return int(re.search(rb"Collected : (\d+)", done.stderr)[1])


def written_out(table):
    """Returns a table that says the same, with a line for each neighbor that a rule left open."""
    sides = ["none"] + re.findall(r"^(?:letter|separator) (\S+)", table, re.M)

    def each(keyword, lines):
        for line in lines:
            if line.startswith("rule") and f" {keyword} " not in line:
                yield from (line.replace("->", f"{keyword} {side} ->") for side in sides)
            else:
                yield line

    return "\n".join(each("before", each("after", table.split("\n"))))


def full_alphabet():
    """Returns the sample table with the 12 letters that it leaves out."""
    extra = [f"x{code:X}" for code in [0x1827, *range(0x1838, 0x1843)]]
    letters = "".join(f"letter {name} U+{name[1:]}\nshapes {name}\n" for name in extra)
    return letters + SAMPLE_TABLE.decode() + "".join(f"rule {name} -> {name}\n" for name in extra)


def font(size, shapes_of):
    """Returns a table with a rule for each of `size` letters and each pair of neighbors, in no order."""
    letters = [chr(0x100 + number) for number in range(size)]
    sides = ["none"] + letters
    rules = [
        f"rule {letter} after {previous} before {following} -> {shapes_of(number, previous, following)}\n"
        for number, letter in enumerate(letters) for previous in sides for following in sides
    ]
    random.Random(size).shuffle(rules)
    names = [f"letter {letter} {letter}\n" for letter in letters] + [f"shapes to_{side}\n" for side in sides]
    return "".join(["shapes body\n"] + names + rules)


class SpeedTest(unittest.TestCase):
    def test_the_sample_words_are_quick_and_the_same_with_91700_rules(self):
        words = re.findall(f"[^{re.escape(BREAKS)}]+", SAMPLE_TEXT.decode())
        self.assertEqual(len(words), 13)
        for ending, allowed in [("", 1), ("ignore fvs1 fvs2", 2)]:
            with self.subTest(ending=ending):
                short = full_alphabet() + ending
                long = written_out(short)
                _, answers, _ = run(short.encode(), SAMPLE_TEXT, "10", *words)
                self.assertEqual(run(long.encode(), SAMPLE_TEXT, "10", *words), (0, answers, []))
                self.assertLess(seconds_for(long, words), allowed)

    # This counts instructions, since their time depends on whether the table fits the machine's caches.
    @unittest.skipUnless(shutil.which("valgrind"), "counting instructions needs valgrind")
    def test_work_grows_no_faster_than_the_rules(self):
        kinds = {
            "all letters look alike": lambda number, a, b: "body",
            "each pair of neighbors has its own shapes": lambda number, a, b: f"body to_{a} to_{b}",
            "half of each": lambda number, a, b: f"body to_{a} to_{b}" if number % 2 else "body",
        }
        for kind, shapes_of in kinds.items():
            with self.subTest(kind):
                tables = [font(6, shapes_of), font(24, shapes_of)]  # The second has 51 times the rules.
                small, large = [instructions_for(table, ["\u0100" * 4]) / table.count("rule") for table in tables]
                self.assertLess(large / small, 1.5)


if __name__ == "__main__":
    unittest.main()
