"""Checks the rows and the messages that the built logger gives as each pass ends."""

import errno
import os
import re
import select
import subprocess
import unittest

import simulated_field as field
from harness import LOGGER, ditch, field_error, field_events, run, run_on_text, walk


class LoggerTest(unittest.TestCase):
    def test_rows_run_one_way_and_bad_passes_are_repeated(self):
        done = run(
            "0 0 2 3",
            """mark -5 -3 0 0 mark 7 mark end
               mark 7 0 -4 mark end line_1
               mark 7 mark mark end line_1
               mark 7 mark 0 -4 mark end""",
        )
        self.assertEqual(done.stdout, "0,-4,0,7\n1,-4,0,7\n")
        self.assertEqual(
            done.stderr.splitlines(),
            [
                "Walk line 0 outward.",
                "Saved line 0, baseline 0.",
                "Walk line 1 homeward.",
                "REPEAT: wrong number of marks (2).",
                "Choose a line: 1 to repeat it, or 2 to carry on.",
                "Walk line 1 homeward.",
                "REPEAT: no readings after mark 2.",
                "Choose a line: 1 to repeat it, or 2 to carry on.",
                "Walk line 1 homeward.",
                "Saved line 1, baseline 0.",
                "Walk line 2 outward.",
            ],
        )
        self.assertEqual(done.returncode, 0)

    def test_the_walker_is_told_the_baseline_the_lag_and_the_move(self):
        peaks = [20, 22, 20, 22]
        done = run("6 0 40", walk(40, range(4), lambda at, line: 500 + ditch(at, peaks[line])))
        self.assertEqual(
            [message for message in done.stderr.splitlines() if message.startswith("Saved")],
            [
                "Saved line 0, baseline 500.",
                "Saved line 1, baseline 500, lag -2.",
                "Saved line 2, baseline 500, lag -2.",
                "Saved line 3, baseline 500, lag -2, moved by -2.",
            ],
        )
        self.assertEqual(done.stdout.splitlines()[3], f"3{',0' * 19},100,300,100{',0' * 16},,")

    def test_skipped_ground_is_an_empty_field(self):
        done = run("0 0 1 3 4", "mark 0 mark 50 leave 99 rejoin 50 mark 2 mark end")
        self.assertEqual(done.stdout, "0,0,,,2\n")

    def test_the_walker_can_choose_a_line(self):
        done = run("0 0 2", "mark 9 line_7 mark 3 0 mark end")
        self.assertEqual(done.stdout, "7,0,3\n")
        self.assertIn("Walk line 7 homeward.", done.stderr)

    def test_a_chosen_line_may_be_padded_as_a_reading_may(self):
        self.assertIn("Walk line 7 homeward.", run("0 0 2", "line__+7").stderr)
        for choice in ["line", "line_", "line7", "line_7_", "line_-1", "line_4294967296", "line_map_0_0"]:
            with self.subTest(choice):
                self.assertIn("Ignored input line 1,", run("0 0 2", choice).stderr)

    def test_a_row_arrives_while_the_port_is_still_open(self):
        pipes = dict(stdin=subprocess.PIPE, stdout=subprocess.PIPE, stderr=subprocess.DEVNULL)
        with subprocess.Popen([LOGGER, "0", "0", "2"], text=True, **pipes) as logger:
            logger.stdin.write("mark\n0\n3\nmark\nend\n")
            logger.stdin.flush()
            self.assertTrue(select.select([logger.stdout], [], [], 30)[0])
            self.assertEqual(logger.stdout.readline(), "0,0,3\n")

    def test_garbled_input_is_reported_and_the_survey_goes_on(self):
        done = run("0 0 2", "mark 0 1x 2147483648 3 mark end")
        self.assertEqual((done.stdout, done.returncode), ("0,0,3\n", 1))
        self.assertIn("Ignored input line 3,", done.stderr)
        self.assertIn("Ignored input line 4,", done.stderr)

    def test_a_reading_may_be_padded_in_front_but_not_behind(self):
        done = run_on_text("0 0 2", "mark\n\n  +4\n7 \n9\nmark\nend")
        self.assertEqual((done.stdout, done.returncode), ("0,0,5\n", 1))
        self.assertEqual(
            done.stderr.splitlines(),
            [
                "Walk line 0 outward.",
                "Ignored input line 4, which is garbled.",
                "Saved line 0, baseline 4.",
                "Walk line 1 homeward.",
            ],
        )

    def test_noise_in_the_middle_of_a_line_does_not_cut_it_short(self):
        for line in ["12\x0034", "\x0012", "12\r34", "mark\x00x", "\rmark", "\r34"]:
            with self.subTest(line):
                done = run_on_text("0 0 2", f"mark\n0\n{line}\n3\nmark\nend\n")
                self.assertEqual((done.stdout, done.returncode), ("0,0,3\n", 1))
                self.assertIn("Ignored input line 3,", done.stderr)

    def test_no_stray_byte_in_a_reading_goes_unnoticed(self):
        """Only a digit, or a sign or padding at the front, can pass for part of a reading."""
        lines = [b"134"[:at] + bytes([byte]) + b"134"[at:] for at in range(3) for byte in range(256)]
        lines = [line for line in lines if b"\n" not in line]
        done = subprocess.run([LOGGER, "0", "0", "2"], input=b"\n".join(lines), capture_output=True)
        ignored = [lines[int(number) - 1] for number in re.findall(rb"input line (\d+)", done.stderr)]
        self.assertEqual(ignored, [line for line in lines if not re.fullmatch(rb"[-+ \t]?\d+", line)])

    def test_a_pass_that_is_never_ended_is_reported(self):
        done = run("0 0 2", "mark 0 3 mark")
        self.assertEqual((done.stdout, done.returncode), ("", 1))
        self.assertIn("never ended", done.stderr)

    def test_input_that_cannot_be_read_is_reported(self):
        with open(os.devnull, "w") as write_only:
            done = run_on_text("0 0 2", None, stdin=write_only)
        self.assertEqual(done.returncode, 1)
        self.assertEqual(done.stderr.splitlines()[1:], [f"Can't read the input: {os.strerror(errno.EBADF)}"])

    @unittest.skipUnless(os.path.exists("/dev/full"), "needs a device that is always full")
    def test_a_row_that_cannot_be_saved_stops_the_logger(self):
        with open("/dev/full", "w") as full:
            done = run("0 0 2", "mark 0 3 mark end", stdout=full)
        self.assertEqual(done.returncode, 1)
        self.assertNotIn("Walk line 1", done.stderr)

    def test_bad_arguments_are_refused(self):
        for arguments in ["", "0", "0 0", "0 1 2", "0 0 2 2", "0 0 -1", "x 0 1", "0 0 4294967297"]:
            with self.subTest(arguments):
                self.assertEqual(run(arguments, "").returncode, 2)


class WaitTest(unittest.TestCase):
    OUT = "mark 90 0 mark 0 0 mark end"
    HOME = "mark 0 0 mark 0 90 mark end"
    BAD = "mark 0 0 0 0 mark end"
    CHOOSE = "Choose a line: 1 to repeat it, or 2 to carry on."

    def walk(self, events, lines, exit_code):
        """Checks that just these lines were saved, with the ditch in cell 0. Returns the messages."""
        done = run("0 0 2 4", " ".join(events))
        self.assertEqual(done.stdout, "".join(f"{line},90,0,0,0\n" for line in lines))
        self.assertEqual(done.returncode, exit_code)
        return done.stderr.splitlines()

    def test_a_walker_who_misses_the_flag_is_asked_at_both_ends_of_each_pass(self):
        self.assertEqual(
            self.walk([self.OUT, self.BAD, self.OUT, self.HOME], lines=[0], exit_code=1),
            [
                "Walk line 0 outward.",
                "Saved line 0, baseline 0.",
                "Walk line 1 homeward.",
                "REPEAT: wrong number of marks (2).",
                self.CHOOSE,
                *[self.CHOOSE, "REPEAT: no line was chosen.", self.CHOOSE] * 2,
            ],
        )

    def test_the_walker_can_repeat_the_line(self):
        self.walk([self.OUT, self.BAD, "line_1", self.HOME, self.OUT], lines=[0, 1, 2], exit_code=0)

    def test_the_walker_can_carry_on_and_come_back(self):
        events = [self.OUT, self.BAD, "line_2", self.OUT, self.HOME, "line_1", self.HOME]
        self.walk(events, lines=[0, 2, 3, 1], exit_code=0)

    def test_a_bad_pass_during_the_wait_is_refused_and_not_flagged(self):
        events = ["mark mark 0 mark end", self.BAD, "line_0", self.OUT]
        messages = self.walk(events, lines=[0], exit_code=1)
        self.assertEqual(
            [message for message in messages if message.startswith("REPEAT")],
            ["REPEAT: no readings after mark 1.", "REPEAT: no line was chosen."],
        )

    def test_choosing_a_line_forgets_a_pass_that_was_begun_during_the_wait(self):
        events = [self.OUT, "end", "mark 7 7", "line_1", self.HOME]
        self.assertEqual(
            self.walk(events, lines=[0, 1], exit_code=0)[3:7],
            ["REPEAT: wrong number of marks (0).", self.CHOOSE, self.CHOOSE, "Walk line 1 homeward."],
        )

    def test_a_wait_with_no_refused_pass_does_not_change_the_exit_code(self):
        self.walk([self.OUT, self.BAD], lines=[0], exit_code=0)

    def test_a_garbled_choice_does_not_end_the_wait(self):
        self.walk([self.OUT, self.BAD, "line_1x", self.HOME], lines=[0], exit_code=1)


class FieldTest(unittest.TestCase):
    """Outward rows aren't moved, so the rows are judged against the ground as those passes saw it."""

    def survey(self, max_lag, seed):
        done = run(f"{max_lag} 0 40 80 120", field_events(seed))
        self.assertEqual((done.returncode, done.stderr.count("REPEAT")), (0, 1))
        rows = [row.split(",") for row in done.stdout.splitlines()]
        self.assertEqual([int(row[0]) for row in rows], list(range(field.LINES)))
        return [row[1:] for row in rows]

    def test_the_map_is_the_field(self):
        for seed in range(10):
            with self.subTest(seed):
                rows = self.survey(12, seed)
                for line, row in enumerate(rows):
                    self.assertEqual(len(row), 120)
                    pond = [field.is_pond(line, at) for at in range(120)]
                    self.assertEqual([cell == "" for cell in row[5:]], pond[5:])
                unmoved = field_error(self.survey(0, seed), field.SENSOR_DELAY)
                self.assertLess(field_error(rows, field.SENSOR_DELAY), unmoved / 2)

    def test_a_wide_max_lag_does_not_spoil_the_map(self):
        for seed in range(10):
            narrow = field_error(self.survey(6, seed), field.SENSOR_DELAY)
            for max_lag in [12, 30, 60, 200]:
                with self.subTest(seed=seed, max_lag=max_lag):
                    wide = field_error(self.survey(max_lag, seed), field.SENSOR_DELAY)
                    self.assertLess(wide, 1.1 * narrow)

    def test_a_huge_field(self):
        """A million readings, on 200 lines of 2,000 cells."""
        readings = [str(max(0, 90 - abs(step % 500 - 240))) for step in range(5000)]
        there_and_back = ["mark", *readings, "mark", "end"] * 2
        done = run("20 0 2000", " ".join(there_and_back * 100))
        rows = done.stdout.splitlines()
        self.assertEqual([row.count(",") for row in rows], [2000] * 200)
        self.assertEqual(done.stderr.count("lag -8"), 199)
