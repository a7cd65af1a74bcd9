"""Tests the built indexer, whose path is in INDEXER. test/hosts.sh runs this from the project's folder."""

import itertools
import os
import random
import re
import resource
import signal
import unittest

from harness import BREAKS, SAMPLE_TABLE, SAMPLE_TEXT, run

LOOPS = b"letter o o\nletter u u\nshapes loop\nrule o u -> loop\n"
ORDU = "\u1823\u1837\u1833\u1824"
URTU = "\u1824\u1837\u1832\u1824"
DU = "\u1833\u1824"
MVS = "\u180e"
NNBSP = "\u202f"
SHORTENED = "  (shortened: there are more spellings)"
STDOUT, STDERR = 1, 2

# The characters of the Mongolian block that join their neighbors, by Unicode's ArabicShaping.txt.
JOINING = [0x1807, 0x180A, *range(0x1820, 0x1878 + 1), *range(0x1887, 0x18A8 + 1), 0x18AA]


def shown(word):
    return " ".join([word] + [f"{ord(char):04X}" for char in word])


def found(out):
    """Returns the line and the spelling of each word that was found."""
    matches = (re.match(r"  found on line (\d+): ([^ ]+) ", line) for line in out)
    return [(int(match[1]), match[2]) for match in matches if match]


def unknown(line, char):
    """Returns the report of a word that has an unknown character."""
    return f"line {line}: a word isn't indexed: the table has no rule for U+{ord(char):04X}"


class IndexerTest(unittest.TestCase):
    def answers(self, table, text, limit, *queries, status=0, reports=()):
        """Runs the indexer, checks its exit status and its reports, and returns the lines that it printed."""
        exited, out, errors = run(table, text, limit, *queries)
        # There may be a million reports, which is too many for unittest to show the difference of.
        for error, report in itertools.zip_longest(errors, reports):
            self.assertEqual(error, report)
        self.assertEqual(exited, status)
        return out

    def assert_finds(self, table, text, queries, expected, status=0, reports=()):
        self.assertEqual(found(self.answers(table, text, "0", *queries, status=status, reports=reports)), expected)


class AnswerTest(IndexerTest):
    def test_finds_look_alikes_as_they_were_typed(self):
        expected = [
            shown(ORDU),
            "  key: crown.loop.r.flap.round.",
            "  found on line 1: " + shown(ORDU),
            "  found on line 2: " + shown("\u1824\u1837\u1832\u1824"),
            "  found on line 3: " + shown("\u1823\u1837\u1833\u1823"),
            "  also typed: " + shown("\u1823\u1837\u1832\u1823"),
            SHORTENED,
        ]
        self.assertEqual(run(SAMPLE_TABLE, SAMPLE_TEXT, "1", ORDU), (0, expected, []))

    def test_a_whole_list_has_no_note(self):
        expected = ["o 006F", "  key: loop.", "  also typed: u 0075"]
        self.assertEqual(run(LOOPS, b"", "1", "o"), (0, expected, []))

    def test_a_key_may_be_empty(self):
        expected = [
            shown("zz"),
            "  key: ",
            "  found on line 1: " + shown("z"),
            "  also typed: " + shown("z"),
            "  also typed: " + shown("zzz"),
            SHORTENED,
        ]
        self.assertEqual(run(b"letter z z\nrule z -> none", b"z", "2", "zz"), (0, expected, []))

    def test_finds_every_look_alike_in_order_and_nothing_else(self):
        # Some of these keys begin with others, some are equally long, and some are empty.
        table = LOOPS + b"letter t t\nletter z z\nshapes tail\nrule t -> tail\nrule z -> none"
        words = ["".join(word) for size in (3, 1, 2) for word in itertools.product("zuto", repeat=size)]

        def look(word):
            return word.replace("u", "o").replace("z", "")

        expected = [
            (line, word) for query in words for line, word in enumerate(words, 1)
            if look(word) == look(query)
        ]
        self.assert_finds(table, "\n".join(words).encode(), words, expected)


class SplittingTest(IndexerTest):
    def test_splits_at_the_breaks_and_at_no_other_character(self):
        codes = itertools.chain(range(0xD800), range(0xE000, 0x110000))
        others = [char for char in map(chr, codes) if char not in BREAKS + "ou"]
        text = " ".join(f"o{char}u" for char in others)
        self.assert_finds(LOOPS, text.encode(), ["o"], [], reports=[unknown(1, char) for char in others])

        for char in BREAKS:
            with self.subTest(char=char):
                expected = [(2, "o"), (3, "u")] if char in "\n\r" else [(1, "o"), (1, "u")]
                self.assert_finds(LOOPS, f"{char}o{char}u{char}".encode(), ["o"], expected)

    def test_finds_words_beside_punctuation(self):
        text = f"\u300a{ORDU}\u300b\n{URTU}?\n({ORDU})\n{URTU}\u00a0{ORDU}\n{ORDU}\ufe16"
        expected = [(1, ORDU), (2, URTU), (3, ORDU), (4, URTU), (4, ORDU), (5, ORDU)]
        self.assert_finds(SAMPLE_TABLE, text.encode(), [ORDU], expected)

    def test_a_digit_or_a_suffix_is_not_punctuation(self):
        text = f"{ORDU}7\n{ORDU}\u202f\u1833\u1824".encode()
        unindexed = unknown(1, "7")
        self.assert_finds(SAMPLE_TABLE, text, [ORDU], [], reports=[unindexed])

        refused = f"can't search for {ORDU}?: the table has no rule for U+003F"
        self.assertEqual(run(SAMPLE_TABLE, text, "0", ORDU + "?"), (1, [], [unindexed, refused]))

    def test_a_suffix_stays_with_its_word(self):
        stem = "\u182d\u1821\u1837"
        word = stem + "\u202f\u1826\u1828"
        for query, expected in [(word, [(1, word)]), (stem, [(2, stem)])]:
            self.assert_finds(SAMPLE_TABLE, f"{word}\n{stem}".encode(), [query], expected)

    def test_a_syllable_boundary_marker_stays_inside_its_word(self):
        table = SAMPLE_TABLE + b"letter boundary U+1807\nrule boundary at medial -> tooth"
        word = ORDU + "\u1807\u1822"
        for query, expected in [(word, [(1, word)]), (ORDU, [])]:
            with self.subTest(query=query):
                self.assert_finds(table, word.encode(), [query], expected)

    def test_a_rule_for_a_break_changes_nothing(self):
        table = LOOPS + "".join(f"letter c{n} U+{n:X}\nrule c{n} -> loop\n" for n in map(ord, BREAKS)).encode()
        words = [f"o{char}u" for char in BREAKS]
        refusals = "\n".join(
            f"can't search for {word}: the text is split into words at one of its characters" for word in words)
        out = self.answers(table, " ".join(words).encode(), "0", "o", *words, status=1, reports=refusals.split("\n"))
        self.assertEqual([word for _, word in found(out)], ["o", "u"] * len(BREAKS))


class LineNumberTest(IndexerTest):
    def test_lf_and_cr_lf_and_a_lone_cr_each_end_one_line(self):
        text = f"{ORDU}\r{ORDU}\r\n{ORDU}\n\r{ORDU}\r\r\n7\r"
        expected = [(line, ORDU) for line in [1, 2, 3, 5]]
        self.assert_finds(SAMPLE_TABLE, text.encode(), [ORDU], expected, reports=[unknown(7, "7")])

    def test_matches_and_reports_have_their_lines_among_any_line_endings(self):
        gaps = [bytes(gap) for size in range(1, 5) for gap in itertools.product(b"\r\n\f ", repeat=size)]
        text = b"".join(gap + b"o x" for gap in gaps)
        lines = [number for number, line in enumerate(text.splitlines(), 1) for _ in range(line.count(b"o"))]
        reports = [unknown(line, "x") for line in lines]
        self.assert_finds(LOOPS, text, ["o"], [(line, "o") for line in lines], reports=reports)


class EdgeSeparatorTest(IndexerTest):
    def test_finds_a_word_with_a_separator_at_its_edge(self):
        text = f"{ORDU}{NNBSP}!\n«{NNBSP}{ORDU}{NNBSP}»\n{URTU}\n{ORDU}{MVS}{NNBSP}\n{ORDU}{NNBSP}{DU}"
        hits = [(1, ORDU + NNBSP), (2, NNBSP + ORDU + NNBSP), (3, URTU), (4, ORDU + MVS + NNBSP)]
        for query, expected in [(ORDU, hits), (ORDU + NNBSP, hits[:1])]:
            self.assert_finds(SAMPLE_TABLE, text.encode(), [query], expected)

    def test_a_suffix_is_found_alone_only_after_a_break(self):
        for stem, expected in [(f"«{ORDU}»", [(1, NNBSP + DU)]), (ORDU, [])]:
            for query in [NNBSP + DU, DU]:
                self.assert_finds(SAMPLE_TABLE, (stem + NNBSP + DU).encode(), [query], expected)

    def test_a_word_with_a_separator_at_its_edge_is_listed_once_or_reported_once(self):
        table = b"letter a a\nseparator s U+202F\nshapes x\nrule a -> x\nrule s -> none"
        text = f"a{NNBSP}\na{MVS}\n{MVS}\na7{NNBSP}"
        expected = [(1, "a" + NNBSP), (2, "a" + MVS)]
        self.assert_finds(table, text.encode(), ["a"], expected, reports=[unknown(3, MVS), unknown(4, "7")])

    def test_no_separator_hides_a_word_whatever_the_table_says_of_it(self):
        words = [
            "".join(word) for size in range(1, 6) for word in itertools.product("o7" + MVS + NNBSP, repeat=size)]

        # Each separator isn't declared, is invisible, looks like the letter, or has a shape of its own.
        for shapes in itertools.product([None, "none", "loop", "gap"], repeat=2):
            known = {char: shape for char, shape in zip("o" + MVS + NNBSP, ["loop", *shapes]) if shape}
            table = "shapes loop gap\n" + "".join(
                f"{'letter' if char == 'o' else 'separator'} {char} {char}\nrule {char} -> {shape}\n"
                for char, shape in known.items())

            def look(word):
                if word and all(char in known for char in word):
                    return tuple(known[char] for char in word if known[char] != "none")

            looks = [{look(word), look(word.strip(MVS + NNBSP))} - {None} for word in words]
            queries = {look(word): word for word in words if look(word) is not None}
            expected = [(at + 1, word) for query in queries for at, word in enumerate(words) if query in looks[at]]
            reports = [
                unknown(at + 1, next(char for char in word if char not in known))
                for at, word in enumerate(words) if not looks[at]
            ]
            with self.subTest(shapes=shapes):
                text = "\n".join(words)
                self.assert_finds(table.encode(), text.encode(), queries.values(), expected, reports=reports)


class NoSilentMissTest(IndexerTest):
    def test_damaged_words_are_reported_and_the_rest_are_indexed(self):
        out = self.answers(LOOPS, b"\xef\xbb\xbfo ox\r\n\xe1\xa0 u", "0", "o", reports=[
            "line 1: a word isn't indexed: the table has no rule for U+0078",
            "line 2: a word isn't indexed: the word isn't UTF-8",
        ])
        self.assertEqual(out[2:4], ["  found on line 1: o 006F", "  found on line 2: u 0075"])

    def test_a_word_that_is_in_the_text_is_never_missed_silently(self):
        # Each character up to the end of CJK punctuation, and from U+FE00 to U+FFFF, has its own shape.
        codes = [*range(1, 0x3040), *range(0xFE00, 0x10000)]
        table = "".join(f"letter c{n} U+{n:X}\nshapes s{n}\nrule c{n} -> s{n}\n" for n in codes)
        words = {code: f"o{chr(code)}u" for code in codes}
        _, out, errors = run(table.encode(), " ".join(words.values()).encode(), "0", *words.values())

        hits = {word for _, word in found(out)}
        refusals = set(re.findall(r"can't search for (o.u): ", "\n".join(errors), re.DOTALL))
        missed = [code for code, word in words.items() if word not in hits]
        with self.subTest("a query that can't be found is refused"):
            self.assertEqual([f"{code:04X}" for code in missed if words[code] not in refusals], [])
        with self.subTest("no word is cut where its letters join"):
            self.assertEqual([f"{code:04X}" for code in missed if code in JOINING], [])

    def test_every_word_is_found_or_reported_among_breaks_and_damaged_bytes(self):
        # The damage is the start or the end of a break, or a break that's encoded in too many bytes.
        breaks = [char.encode() for char in BREAKS]
        damage = [part for whole in breaks for at in range(1, len(whole)) for part in (whole[:at], whole[at:])]
        damage += [b"\xc0\xa0", b"\xc0\xbf", b"\xe0\x80\xbf", b"\xe0\x82\xa0", b"\xf0\x83\x80\x8a"]
        for seed in range(20):
            draw = random.Random(seed)
            kinds = draw.choices([[b"o", b"u"], breaks, damage], [2, 2, 1], k=5000)
            text = b"".join(map(draw.choice, kinds))
            words = [
                (number, word)
                for number, line in enumerate(text.splitlines(), 1)
                for word in re.findall(f"[^{re.escape(BREAKS)}]+", line.decode(errors="replace"))
            ]
            good = [(number, word) for number, word in words if not word.strip("ou")]
            queries = ["o" * size for size in sorted({len(word) for _, word in good})]

            with self.subTest(seed=seed):
                status, out, errors = run(LOOPS, text, "0", *queries)
                self.assertEqual(status, 0)
                self.assertCountEqual(found(out), good)
                self.assertEqual(
                    [error.split(": a word isn't indexed")[0] for error in errors],
                    [f"line {number}" for number, word in words if word.strip("ou")])


class RefusalTest(IndexerTest):
    def test_a_wrong_call_gets_the_usage(self):
        usage = (2, [], ["usage: indexer TABLE TEXT LIMIT WORD..."])
        self.assertEqual(run(LOOPS, b"", "1"), usage)
        for limit in ["-1", "", "1x", str(2**64)]:
            self.assertEqual(run(LOOPS, b"", limit, "o"), usage)

    def test_a_missing_file_is_named_unless_the_table_is_bad(self):
        for table, text, error in [
            (None, b"o", "table: No such file or directory"),
            (LOOPS, None, "text: No such file or directory"),
            (b"shapes", None, "table: line 1: expected a shape's name"),
        ]:
            self.assertEqual(run(table, text, "1", "o"), (1, [], [error]))

    def test_a_bad_table_is_refused(self):
        self.assertEqual(
            run(b"shapes", b"", "1", "o"), (1, [], ["table: line 1: expected a shape's name"]))

    def test_a_query_with_no_key_is_refused(self):
        self.assertEqual(
            run(LOOPS, b"", "1", "x"),
            (1, [], ["can't search for x: the table has no rule for U+0078"]))

    def test_a_query_that_the_text_would_be_split_in_is_refused(self):
        table = LOOPS + b"separator stop U+1803\nshapes dots\nrule stop -> dots"
        for query in ["\u1803o", "o\u1803u", "o\u1803"]:
            error = f"can't search for {query}: the text is split into words at one of its characters"
            self.assertEqual(run(table, query.encode(), "0", query), (1, [], [error]))

    def test_a_refused_query_does_not_stop_the_others(self):
        refused = "can't search for x: the table has no rule for U+0078"
        self.assert_finds(LOOPS, b"u", ["x", "o"], [(1, "u")], status=1, reports=[refused])


def full_disk(output=STDERR):
    os.dup2(os.open("/dev/full", os.O_WRONLY), output)


def closed_file():
    os.close(STDERR)


def broken_pipe(output=STDERR):
    reading, writing = os.pipe()
    os.close(reading)
    os.dup2(writing, output)


def room_for(size):
    """Returns a fault that lets only this many bytes be written to standard error."""
    def limited_file():
        os.dup2(os.open("errors", os.O_WRONLY | os.O_CREAT), STDERR)
        resource.setrlimit(resource.RLIMIT_FSIZE, (size, size))

    return limited_file


class LostOutputTest(IndexerTest):
    def test_a_report_that_is_lost_on_a_full_disk_fails_the_run(self):
        for text, expected in [(f"{ORDU}7\n{ORDU}", (1, [(2, ORDU)])), (ORDU, (0, [(1, ORDU)]))]:
            status, out, _ = run(SAMPLE_TABLE, text.encode(), "0", ORDU, fault=full_disk)
            self.assertEqual((status, found(out)), expected)

    def test_however_a_report_is_lost_the_queries_are_answered_and_the_run_fails(self):
        calls = {
            "nothing to report": (0, LOOPS, b"o u", "1", "o"),
            "a bad word": (1, LOOPS, b"x o\nu", "1", "o", "u"),
            "many bad words": (1, LOOPS, b"x " * 5000 + b"o", "1", "o"),
            "a query with no key": (1, LOOPS, b"o", "1", "o", "x", "u"),
            "a query with a break": (1, LOOPS + b"letter b !\nrule b -> loop", b"o", "1", "o!", "u"),
            "a bad table": (1, b"shapes", b"o", "1", "o"),
            "a wrong call": (2, LOOPS, b"o", "x", "o"),
        }
        for name, (status, *call) in calls.items():
            _, answers, _ = run(*call)
            for fault in [full_disk, closed_file, broken_pipe, room_for(0)]:
                with self.subTest(name, fault=fault.__name__):
                    self.assertEqual(run(*call, fault=fault), (status, answers, []))

    def test_the_run_fails_wherever_its_reports_are_cut_short(self):
        call = (LOOPS, b"x o\ny", "1", "o")
        _, answers, errors = run(*call)
        whole = sum(len(error) + 1 for error in errors)
        for size in range(whole + 1):
            self.assertEqual(run(*call, fault=room_for(size)), (1 if size < whole else 0, answers, []), size)

    def test_answers_that_are_lost_fail_the_run(self):
        call = (LOOPS, b"x o", "1", "o")
        _, _, errors = run(*call)
        self.assertEqual(
            run(*call, fault=lambda: full_disk(STDOUT)),
            (1, [], errors + ["standard output: No space left on device"]))
        self.assertEqual(run(*call, fault=lambda: broken_pipe(STDOUT)), (-signal.SIGPIPE, [], errors))


class LargeInputTest(IndexerTest):
    def test_a_large_text(self):
        out = self.answers(SAMPLE_TABLE, SAMPLE_TEXT * 20_000, "0", ORDU)
        self.assertEqual(sum(line.startswith("  found") for line in out), 60_000)

    def test_a_very_long_word(self):
        word = "o" * 100_000
        out = self.answers(LOOPS, b"", "2", word)
        self.assertEqual([line.split()[2] for line in out[2:4]], [word[1:] + "u", word[2:] + "uo"])
        self.assertEqual(out[4:], [SHORTENED])

    def test_looks_along_a_very_long_word(self):
        table = b"letter o o\nletter u u\nletter t t\nshapes loop tail\nrule t -> tail\n"
        table += b"rule o u earlier none past o u later t past o u -> loop\n"
        word = "o" * 20_000 + "t"
        text = f"{'ou' * 1_500_000}t\n{'u' * 20_000}t\n{'o' * 3_000_000}"
        unindexed = "line 3: a word isn't indexed: no rule fits U+006F at initial before U+006F"
        out = self.answers(table, text.encode(), "1", word, reports=[unindexed])
        self.assertEqual(found(out), [(2, "u" * 20_000 + "t")])
        self.assertEqual(out[3:], ["  also typed: " + shown(word[:-2] + "ut"), SHORTENED])

    def test_words_with_ignored_marks_are_found_as_they_were_typed(self):
        table = b"letter o o\nmark m 1\nshapes loop\nrule o -> loop\nignore m\n"
        word = "o1" * 20_000
        text = f"{'o1o' * 1_000_000}\n{'o1o' * 10_000}\n{'o' * 20_000}"
        out = self.answers(table, text.encode(), str(2**64 - 1), word)
        self.assertEqual(found(out), [(2, "o1o" * 10_000), (3, "o" * 20_000)])
        self.assertEqual(out[4:], ["  also typed: " + shown("o" * 20_000), SHORTENED])

    def test_a_very_long_list(self):
        out = self.answers(LOOPS, b"", str(2**64 - 1), "o" * 16)
        self.assertEqual((len(out[2:]), len(set(out[2:]))), (2**16 - 1, 2**16 - 1))


if __name__ == "__main__":
    unittest.main()
