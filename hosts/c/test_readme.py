"""Runs README.md's examples with the built logger."""

import pathlib
import re
import subprocess
import tempfile
import unittest

from harness import LOGGER

PROJECT = pathlib.Path(__file__).resolve().parents[2]


class ReadmeTest(unittest.TestCase):
    def test_each_example_prints_what_its_comments_show(self):
        blocks = re.findall(r"```sh\n(.*?)```", (PROJECT / "README.md").read_text(), re.DOTALL)
        _build, *examples = blocks
        self.assertTrue(examples)
        for example in examples:
            with self.subTest(example), tempfile.TemporaryDirectory() as name:
                folder = pathlib.Path(name)
                (folder / "hosts").symlink_to(PROJECT / "hosts")
                (folder / "dist").mkdir()
                (folder / "dist/logger").symlink_to(LOGGER)
                done = subprocess.run(["sh", "-c", example], cwd=folder, text=True, capture_output=True)
                self.assertEqual(done.stdout.splitlines(), re.findall(r"^# (.*)", example, re.MULTILINE))
