"""Asks the built logger for maps."""

import itertools
import os
import pathlib
import resource
import subprocess
import tempfile
import unittest

import simulated_field as field
from harness import LOGGER, ditch, ditches, field_error, field_events, run, walk

OUT = "mark 90 0 mark 0 0 mark end"
DETOUR = """mark 1 2 3 mark leave 99 rejoin mark 4 5 6 mark end
            mark 9 8 7 mark 6 5 4 mark 3 2 1 mark end"""


class MapCase(unittest.TestCase):
    def setUp(self):
        folder = tempfile.TemporaryDirectory()
        self.addCleanup(folder.cleanup)
        self.folder = pathlib.Path(folder.name)
        self.file = self.folder / "m.csv"

    def log(self, arguments, events, exit_code=0, path="m.csv", **options):
        """Runs the logger in the folder, and returns the messages about maps."""
        self.done = run(arguments, events, line_end="\n", map_path=path, cwd=self.folder, **options)
        self.assertEqual(self.done.returncode, exit_code)
        messages = self.done.stderr.splitlines()
        return [text for text in messages if not text.startswith(("Walk", "Saved", "Choose"))]

    def rows(self):
        return self.file.read_text().splitlines()

    def cells(self):
        return [row.split(",")[1:] for row in self.rows()]

    def peaks(self):
        return [row.index("300") if "300" in row else None for row in self.cells()]


class MapTest(MapCase):
    def test_the_map_has_the_latest_passes_in_order_and_the_walker_is_told_what_is_owed(self):
        events = f"""line_2 {OUT} mark leave mark mark end line_0 {OUT}
                     line_0 mark 0 0 mark 0 70 mark end map_0_5"""
        self.assertEqual(
            self.log("0 0 2 4", events),
            ["Mapped lines 0 to 5: no lag (0 outward, 0 homeward).", "Still to walk: 1, 4-5."],
        )
        self.assertEqual(self.file.read_text(), "0,0,0,0,70\n1,,,,\n2,90,0,0,0\n3,,,,\n4,,,,\n5,,,,\n")
        self.assertEqual(self.done.stdout, "2,90,0,0,0\n3,,,,\n0,90,0,0,0\n0,0,0,0,70\n")

    def test_a_map_disturbs_neither_a_pass_nor_a_wait(self):
        events = f"{OUT} mark 0 0 map_0_1 mark 0 90 mark end mark end map_1_2 {OUT}"
        self.assertEqual(
            self.log("0 0 2 4", events, exit_code=1),
            [
                "Mapped lines 0 to 1: no lag (0 outward, 0 homeward).",
                "Still to walk: 1.",
                "REPEAT: wrong number of marks (1).",
                "Mapped lines 1 to 2: no lag (0 outward, 0 homeward).",
                "Still to walk: 2.",
                "REPEAT: no line was chosen.",
            ],
        )
        self.assertEqual(self.done.stdout, "0,90,0,0,0\n1,90,0,0,0\n")
        self.assertEqual(self.rows(), ["1,90,0,0,0", "2,,,,"])

    def test_a_map_does_not_end_a_detour(self):
        messages = self.log("0 0 2 4 6", "mark 1 2 mark leave 9000 map_0_0 mark 9000 mark end")
        self.assertEqual((self.rows(), messages[1:]), (["0,,,,,,"], ["Still to walk: 0."]))
        self.assertEqual(self.done.stdout, "0,0,1,,,,\n")

    def test_the_highest_line_can_have_the_lowest_and_the_highest_reading(self):
        events = "line_4294967295 mark -2147483648 2147483647 mark end map_4294967294_4294967295"
        self.assertEqual(self.log("0 0 2", events)[1:], ["Still to walk: 4294967294."])
        self.assertEqual(self.rows(), ["4294967294,,", "4294967295,4294967295,0"])

    def test_the_lag_is_measured(self):
        backward = ditches([16, 17, 22, 23], [3, 2, 1, 0])
        uneven = ditches([20, 18, 21, 19, 22, 26], range(6))
        for events, first, last, lag, peaks in [
            (backward, 0, 3, "lag 2 (1 outward, 2 homeward)", [15, 18, 21, 24]),
            (backward, 0, 1, "no lag (0 outward, 1 homeward)", [16, 17]),
            (uneven, 0, 5, "lag 3 (2 outward, 3 homeward)", [19, 20, 20, 21, 21, 28]),
            (uneven, 2, 5, "lag 1 (1 outward, 2 homeward)", [21, 20, 22, 27]),
            (uneven, 3, 5, "lag -1 (1 outward, 1 homeward)", [18, 22, 25]),
        ]:
            with self.subTest(lag):
                messages = self.log("6 0 40", f"{events} map_{first}_{last}")
                self.assertEqual(messages, [f"Mapped lines {first} to {last}: {lag}."])
                self.assertEqual(self.peaks(), peaks)

    def test_of_two_ditches_that_slant_opposite_ways_a_much_stronger_one_gives_its_lag(self):
        def ground(at, line):
            return ditch(at, 20 + 4 * line - line % 2) + ditch(at, 115 - 4 * line - line % 2) // 2

        self.assertEqual(
            self.log("12 0 120", f"{walk(120, range(12), ground)} map_0_11"),
            ["Mapped lines 0 to 11: lag 1 (5 outward, 6 homeward)."],
        )
        self.assertEqual(self.peaks(), [20 + 4 * line for line in range(12)])

    def test_pairs_on_both_sides_of_an_owed_line_count_together(self):
        peaks = {0: 60, 1: 62, 2: 68, 3: 70, 5: 62, 6: 60, 7: 54, 8: 52, 9: 46}
        self.assertEqual(
            self.log("12 0 120", f"{ditches(peaks, peaks.keys(), width=120)} map_0_9_fill"),
            ["Mapped lines 0 to 9: lag 2 (3 outward, 4 homeward).", "Cells filled: 9.", "Still to walk: 4."],
        )
        self.assertEqual(self.peaks(), [59, 63, 67, 71, None, 63, 59, 55, 51, 47])

    def test_a_flat_map_finds_the_lag_that_drift_hid(self):
        backward = ([16, 17, 22, 23], [3, 2, 1, 0])
        steady = (self.log("6 0 40", f"{ditches(*backward)} map_0_3"), self.rows())
        drifted = ditches(*backward, creep=50)
        self.assertEqual(
            self.log("6 0 40", f"{drifted} map_0_3"),
            ["Mapped lines 0 to 3: no lag (0 outward, 0 homeward)."],
        )
        self.assertEqual((self.log("6 0 40", f"{drifted} map_0_3_flat"), self.rows()), steady)

    def test_the_lag_can_be_given(self):
        for request, lag, rows in [
            ("lag_3", 3, ["0,-1,0,,,,,2,3,", "1,,,-4,-3,-2,-1,0,1,2"]),
            ("flat_lag_-3", -3, ["0,,-2,-1,,,,,1,2", "1,-2,-1,0,1,2,3,4,,"]),
        ]:
            with self.subTest(request):
                messages = self.log("3 0 3 6 9", f"{DETOUR} map_0_1_{request}")
                self.assertEqual(messages, [f"Mapped lines 0 to 1: lag {lag} (given)."])
                self.assertEqual(self.rows(), rows)

    def test_a_refused_or_garbled_request_leaves_the_file_alone(self):
        garbled = """map map_ map_0 map_0_ map_0_1_ map__0_1 map_0__1 map_0_1_2 map_0_1flat map_0_1_flatx
                     map_0_1_lag map_0_1_lag_ map_0_1_lag_x map_0_1_lag__1 map_0_1_lag_1.5 map_0_1_lag_3_flat
                     map_0_1_flat_flat map_0_1_lag_1_lag_1 map_-1_1 map_0_4294967296 _map_0_1 map0_1
                     map_0_1_lag_9223372036854775808"""
        for request, message in [
            ("map_0_1_lag_-4", "No map: the lag is too large."),
            ("map_0_1_lag_4294967297", "No map: the lag is too large."),
            ("map_0_1_lag_-9223372036854775808", "No map: the lag is too large."),
            ("map_1_0_lag_9", "No map: the lines are backward."),
            ("map_0_10000", "No map: too many lines."),
            ("map_0_4294967295_lag_9", "No map: too many lines."),
            *[(text, "Ignored input line 1, which is garbled.") for text in garbled.split()],
        ]:
            with self.subTest(request):
                self.file.write_text("earlier")
                self.assertEqual(self.log("3 0 3 6 9", f"{request} {DETOUR}", exit_code=1), [message])
                self.assertEqual((self.rows(), self.done.stdout.count("\n")), (["earlier"], 2))

    def test_a_map_of_10000_lines_can_follow_a_refusal(self):
        messages = self.log("3 0 3 6 9", f"{DETOUR} map_0_10000 map_1_10000", exit_code=1)
        self.assertEqual(messages[-1], "Still to walk: 2-10000.")
        self.assertEqual([int(row.split(",")[0]) for row in self.rows()], list(range(1, 10001)))

    def test_a_missing_file_name_is_the_first_reason(self):
        self.assertEqual(self.log("0 0 2", "map_1_0", 1, path=None), ["No map: no file was named."])

    def test_the_option_needs_a_file_and_comes_first(self):
        for arguments in ["--map", "--map m.csv", "--map 0 0 2", "0 0 2 --map m.csv"]:
            with self.subTest(arguments):
                self.log(arguments, "", exit_code=2, path=None)


class FillTest(MapCase):
    SLOPES = "mark 1 2 3 4 5 6 7 8 mark end mark 80 70 60 50 40 30 20 10 mark end"
    UNMOVED = ["0,-3,-2,-1,0,1,2,3,4", "1,-30,-20,-10,0,10,20,30,40"]
    NOTHING_FILLED = ["Mapped lines 0 to 1: no lag (0 outward, 0 homeward).", "Cells filled: 0."]

    def test_only_the_map_that_asks_for_it_is_filled(self):
        mapped = "Mapped lines 0 to 1: lag 2 (given)."
        events = f"{self.SLOPES} map_0_1_lag_2_fill"
        self.assertEqual(self.log("8 0 8", events), [mapped, "Cells filled: 2."])
        self.assertEqual(self.rows(), ["0,-2,-1,0,1,2,3,4,4", "1,-30,-30,-20,-10,0,10,20,30"])
        self.assertEqual(self.done.stdout.splitlines(), self.UNMOVED)

        self.assertEqual(self.log("8 0 8", f"{events} map_0_1_lag_2"), [mapped, "Cells filled: 2.", mapped])
        self.assertEqual(self.rows(), ["0,-2,-1,0,1,2,3,4,", "1,,-30,-20,-10,0,10,20,30"])

    def test_the_count_comes_before_the_owed_lines(self):
        self.assertEqual(
            self.log("8 0 8", f"{self.SLOPES} map_0_2_lag_-5_fill"),
            ["Mapped lines 0 to 2: lag -5 (given).", "Cells filled: 5.", "Still to walk: 2."],
        )
        self.assertEqual(self.rows(), ["0,-3,-3,-3,-2,-1,0,1,2", "1,0,10,20,30,40,40,40,40", "2,,,,,,,,"])

    def test_a_cell_that_is_4_away_from_a_value_stays_blank(self):
        self.assertEqual(self.log("8 0 8", f"{self.SLOPES} map_0_1_lag_8_fill")[1:], ["Cells filled: 6."])
        self.assertEqual(self.rows(), ["0,1,2,3,4,4,4,4,", "1,,-30,-30,-30,-30,-20,-10,0"])

    def test_a_count_of_0_is_printed(self):
        self.assertEqual(self.log("8 0 8", f"{self.SLOPES} map_0_1_fill"), self.NOTHING_FILLED)
        self.assertEqual(self.rows(), self.UNMOVED)

    def test_a_refused_or_garbled_request_leaves_the_file_alone(self):
        garbled = """map_0_1_fill_lag_2 map_0_1_fill_flat map_0_1_fill_3 map_0_1_fill_fill map_0_1_fill_
                     map_0_1__fill map_0_1fill map_0_1_filled map_0_1_lag_fill map_0_1_lag_2fill
                     map_0_1_flat_fill_lag_2 map_0_fill map_fill_0_1 fill"""
        for request, message in [
            ("map_1_0_fill", "No map: the lines are backward."),
            ("map_0_10000_fill", "No map: too many lines."),
            ("map_0_1_lag_9_fill", "No map: the lag is too large."),
            *[(text, "Ignored input line 24, which is garbled.") for text in garbled.split()],
        ]:
            with self.subTest(request):
                messages = self.log("8 0 8", f"{self.SLOPES} map_0_1_fill {request}", exit_code=1)
                self.assertEqual((messages, self.rows()), ([*self.NOTHING_FILLED, message], self.UNMOVED))

    def test_a_map_that_is_not_saved_has_no_count(self):
        for path, reason in [(None, "no file was named"), ("missing/m.csv", "the file can't be written")]:
            with self.subTest(reason):
                messages = self.log("8 0 8", f"{self.SLOPES} map_0_1_lag_2_fill", exit_code=1, path=path)
                self.assertEqual(messages, [f"No map: {reason}."])

    def test_filling_comes_after_flattening_and_the_move(self):
        events = "mark 0 10 20 30 40 50 60 70 80 90 100 150 mark end map_0_0_flat_lag_4_fill"
        self.assertEqual(self.log("4 0 12", events)[1:], ["Cells filled: 2."])
        self.assertEqual(self.rows(), ["0,0,0,0,0,0,0,0,0,0,40,40,40"])

    def test_the_lag_is_measured_as_without_filling(self):
        self.assertEqual(
            self.log("6 0 40", f"{ditches([16, 17, 22, 23], range(4))} map_0_3_fill"),
            ["Mapped lines 0 to 3: lag 2 (1 outward, 2 homeward).", "Cells filled: 4."],
        )
        self.assertEqual(
            self.rows(),
            [
                f"{line}{',0' * (peak - 1)},100,300,100{',0' * (38 - peak)}"
                for line, peak in enumerate([15, 18, 21, 24])
            ],
        )

    def test_skipped_ground_stays_blank(self):
        self.assertEqual(self.log("3 0 3 6 9", f"{DETOUR} map_0_1_lag_3_fill")[1:], ["Cells filled: 4."])
        self.assertEqual(self.rows(), ["0,-1,0,0,,,,2,3,3", "1,-4,-4,-4,-3,-2,-1,0,1,2"])

    def test_a_line_that_was_wholly_skipped_is_neither_filled_nor_owed(self):
        events = "rejoin mark 1 2 mark end mark 1 2 mark rejoin end map_0_1_fill"
        self.assertEqual(self.log("0 0 2", events), self.NOTHING_FILLED)
        self.assertEqual((self.done.stdout, self.rows()), ("0,0,1\n1,,\n", ["0,0,1", "1,,"]))
        self.assertIn("Saved line 1.", self.done.stderr.splitlines())


class FileTest(MapCase):
    UNWRITABLE = "No map: the file can't be written."

    def test_a_file_that_cannot_be_written_is_the_last_reason(self):
        os.mkfifo(self.folder / "pipe")
        (self.folder / "folder").mkdir()
        for path in ["missing/m.csv", "pipe", "folder", "", "x" * 300, "x/" * 3000]:
            with self.subTest(path[:20]):
                self.assertEqual(
                    self.log("0 0 2 4", f"map_0_1_lag_1 map_0_1 {OUT}", exit_code=1, path=path),
                    ["No map: the lag is too large.", self.UNWRITABLE],
                )
                self.assertEqual(self.done.stdout, "0,90,0,0,0\n")
                self.assertEqual(sorted(os.listdir(self.folder)), ["folder", "pipe"])

    def test_the_earlier_map_stays_whole_if_the_next_runs_out_of_room(self):
        def limit_files():
            resource.setrlimit(resource.RLIMIT_FSIZE, (100, 100))

        # The shorter map only fails as it's flushed.
        for last in [50, 9999]:
            with self.subTest(last):
                events = f"{OUT} map_0_0 map_0_{last} {OUT}"
                messages = self.log("0 0 2 4", events, exit_code=1, preexec_fn=limit_files)
                self.assertEqual(messages[1:], [self.UNWRITABLE])
                self.assertEqual((self.rows(), os.listdir(self.folder)), (["0,90,0,0,0"], ["m.csv"]))
                self.assertEqual(self.done.stdout.count("\n"), 2)

    def test_the_file_is_left_alone_until_a_map_is_asked_for(self):
        self.file.write_text("earlier")
        self.log("0 0 2 4", OUT)
        self.assertEqual(self.rows(), ["earlier"])

    def test_a_new_file_has_the_usual_permissions_and_an_old_one_keeps_its_own(self):
        self.log("0 0 2", "map_0_0", umask=0o027)
        self.assertEqual(self.file.stat().st_mode & 0o777, 0o640)
        self.log("0 0 2", "map_0_0", umask=0o002)
        self.assertEqual(self.file.stat().st_mode & 0o777, 0o640)

    def test_a_link_to_an_earlier_map_is_followed(self):
        self.file.write_text("earlier")
        (self.folder / "link").symlink_to("m.csv")
        self.log("0 0 2", "map_0_0", path="link")
        self.assertEqual(self.rows(), ["0,,"])

    def test_a_hard_link_keeps_the_earlier_map(self):
        self.file.write_text("earlier")
        os.link(self.file, self.folder / "old.csv")
        self.log("0 0 2", "mark 1 2 mark end map_0_0")
        self.assertEqual((self.rows(), (self.folder / "old.csv").read_text()), (["0,0,1"], "earlier"))


class OwnFilesTest(MapCase):
    """Saving a map never destroys a symbolic link, or the logger's own input or output."""

    INPUT = "mark\n1\n2\nmark\nend\nmap 0 0\nmark\n5\n9\nmark\nend\n"
    ROWS = "0,0,1\n1,4,0\n"
    MESSAGES = """Walk line 0 outward.
Saved line 0, baseline 1.
Walk line 1 homeward.
No map: the file can't be written.
Saved line 1, baseline 5.
Walk line 2 outward.
"""

    def walk(self, path="m.csv", stdin="log", stdout="rows", stderr="messages"):
        """Each stream is a file in the folder. Returns the exit code, and what those then hold."""
        files = [self.folder / name for name in [stdin, stdout, stderr]]
        files[0].write_text(self.INPUT)
        with open(files[0]) as log, open(files[1], "w") as rows, open(files[2], "w") as messages:
            command = [LOGGER, "--map", path, "0", "0", "2"]
            done = subprocess.run(command, stdin=log, stdout=rows, stderr=messages, cwd=self.folder)
        return done.returncode, *[file.read_text() for file in files]

    def assert_refused(self, **names):
        self.assertEqual(self.walk(**names), (1, self.INPUT, self.ROWS, self.MESSAGES))

    def test_a_map_does_not_replace_the_input_the_rows_or_the_messages(self):
        for stream in ["stdin", "stdout", "stderr"]:
            with self.subTest(stream):
                self.assert_refused(**{stream: "m.csv"})

    def test_a_map_does_not_follow_a_link_to_the_rows(self):
        self.file.symlink_to("s.csv")
        self.assert_refused(stdout="s.csv")

    def test_a_link_is_refused_until_its_file_exists(self):
        card = self.folder / "card"
        self.file.symlink_to("card/map.csv")
        self.assert_refused()
        self.assertFalse(card.exists())

        card.mkdir()
        self.assert_refused()
        self.assertEqual(os.listdir(card), [])

        (card / "map.csv").touch()
        self.assertEqual(self.walk()[:3], (0, self.INPUT, self.ROWS))
        self.assertEqual((card / "map.csv").read_text(), "0,0,1\n")
        self.assertEqual(os.readlink(self.file), "card/map.csv")

    def test_whatever_is_named_and_however_only_an_earlier_map_is_replaced(self):
        files = ["log", "rows", "messages", "earlier"]
        dead_ends = ["missing", "missing/m.csv", "log/m.csv", "link"]
        by_link = ["link", "link_to_link", "here/link"]
        for target, spelling in [
            *itertools.product(files, ["{}", "./{}", "here/{}", "hard_link", *by_link]),
            *itertools.product(dead_ends, by_link),
        ]:
            with self.subTest(target=target, spelling=spelling):
                self.setUp()
                for name in files:
                    (self.folder / name).touch()
                links = {"here": ".", "link": target, "link_to_link": "link"}
                for name, to in links.items():
                    (self.folder / name).symlink_to(to)
                if target in files:
                    os.link(self.folder / target, self.folder / "hard_link")
                names = sorted(os.listdir(self.folder))

                path = spelling.format(target)
                if target == "earlier":
                    self.assertEqual(self.walk(path)[:3], (0, self.INPUT, self.ROWS))
                    self.assertEqual((self.folder / path).read_text(), "0,0,1\n")
                else:
                    self.assert_refused(path=path)
                self.assertEqual({name: os.readlink(self.folder / name) for name in links}, links)
                self.assertEqual(sorted(os.listdir(self.folder)), names)

    @unittest.skipUnless(os.path.isdir("/dev/fd"), "needs names for descriptors")
    def test_a_stream_is_refused_by_its_descriptor_too(self):
        for descriptor in range(3):
            with self.subTest(descriptor):
                self.assert_refused(path=f"/dev/fd/{descriptor}")


class FieldTest(MapCase):
    def map_field(self, seed, options):
        self.log("12 0 40 80 120", f"{field_events(seed)} map_0_{field.LINES - 1}{options}")
        return self.cells()

    def test_the_map_is_put_back_on_the_ground(self):
        for seed in range(10):
            unmoved = field_error(self.map_field(seed, "_lag_0"))
            for options in ["", "_flat"]:
                with self.subTest(seed=seed, options=options):
                    self.assertLess(field_error(self.map_field(seed, options)), 0.6 * unmoved)

    def test_the_most_lines_that_a_map_can_have(self):
        events = ditches([19, 21] * 5000, range(10000), creep=50)
        self.assertEqual(
            self.log("6 0 40", f"{events} map_0_9999_flat"),
            ["Mapped lines 0 to 9999: lag -2 (4999 outward, 5000 homeward)."],
        )
        self.assertEqual(self.peaks(), [20] * 10000)

    def test_the_most_lines_can_be_filled(self):
        events = ditches([19, 21] * 5000, range(10000), creep=50)
        self.assertEqual(self.log("6 0 40", f"{events} map_0_9999_flat_fill")[1:], ["Cells filled: 10000."])
        self.assertEqual(self.rows(), [f"{line}{',0' * 19},100,300,100{',0' * 18}" for line in range(10000)])
