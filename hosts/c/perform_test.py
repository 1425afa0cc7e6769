"""Runs the performer, whose path is in PERFORM, and measures the sound files that it writes."""

import errno
import hashlib
import itertools
import math
import os
import pathlib
import re
import struct
import subprocess
import tempfile
import unittest
import wave

performer = os.path.abspath(os.environ["PERFORM"])

phrase = "scale 48000 440\nhold 100 0.5 0.5 0\n"
two_notes = "scale 48000 220 246.94\n"
held = "hold 500 0.5 0.5 0\n"
same_file = "the sound file is the script itself, and would overwrite it"

demo_hashes = {
    "phrases/blues.txt": "ec81993fd44c84a47517b8ea80b1e72f4ecf3cf50a648f0946b29a6a3048076a",
    "phrases/break.txt": "5d28f5dc1d6b953b4fa6b911db97f3f78157919cc1798074c1b10479b0e94f62",
}


def run_on(source, sound, stdin=None):
    return subprocess.run([performer, source, sound], stdin=stdin, capture_output=True, text=True)


def strength(samples, rate, hz):
    """Returns the amplitude at one frequency, through a Hann window."""
    total = 0
    for at, sample in enumerate(samples):
        angle = math.tau * hz * at / rate
        window = 1 - math.cos(math.tau * at / len(samples))
        total += sample * window * complex(math.cos(angle), math.sin(angle))
    return 2 * abs(total) / len(samples)


class Perform(unittest.TestCase):
    def setUp(self):
        """Gives each test an empty folder, and paths in it for a script and a sound file."""
        folder = tempfile.TemporaryDirectory()
        self.addCleanup(folder.cleanup)
        self.folder = pathlib.Path(folder.name)
        self.source, self.sound = self.folder / "in.txt", self.folder / "out.wav"

    def run_script(self, script):
        """Returns the finished process. Whatever the script, it has to be left as it was."""
        self.source.write_bytes(script.encode())
        run = run_on(self.source, self.sound)
        self.assertEqual(self.source.read_bytes(), script.encode())
        return run

    def perform(self, script):
        """Returns the finished process, and the sample rate and samples that replace an earlier recording."""
        self.sound.write_bytes(b"earlier")
        run = self.run_script(script)
        with wave.open(str(self.sound)) as wav:
            count = wav.getnframes()
            return run, wav.getframerate(), struct.unpack(f"<{count}h", wav.readframes(count))

    def sound_file_of(self, script):
        self.sound.unlink(missing_ok=True)
        self.run_script(script).check_returncode()
        return self.sound.read_bytes()

    def hash_of_sound(self, script):
        return hashlib.sha256(self.sound_file_of(script)).hexdigest()

    def assert_refused(self, script, message):
        """A bad script writes no sound file, and leaves an earlier recording as it was."""
        for earlier in [None, b"earlier"]:
            self.sound.unlink(missing_ok=True)
            if earlier:
                self.sound.write_bytes(earlier)
            run = self.run_script(script)
            self.assertEqual((run.returncode, run.stderr), (2, message + "\n"))
            self.assertEqual(self.sound.read_bytes() if self.sound.exists() else None, earlier, script)

    def assert_sounds(self, samples, rate, hz):
        flat, exact, sharp = (strength(samples, rate, hz * 2 ** (cents / 1200)) for cents in (-2, 0, 2))
        self.assertGreater(exact, max(flat, sharp, 1000), f"{hz} Hz")
        self.assertLess(strength(samples, rate, hz / 3), exact / 100, f"{hz} Hz is only a harmonic")

    def test_the_scale_in_the_file_is_in_tune_and_then_dies_away(self):
        run, rate, samples = self.perform(pathlib.Path("phrases/scale.txt").read_text())
        self.assertEqual((run.returncode, rate, len(samples)), (0, 44100, 9 * 17640))
        for note, semitones in enumerate([0, 2, 4, 5, 7, 9, 11, 12]):
            held = samples[note * 17640 + 6000 : (note + 1) * 17640]
            self.assert_sounds(held, rate, 440 * 2 ** ((semitones - 7) / 12))
        self.assertEqual(set(samples[-8000:]), {0})

    def test_the_demo_is_loud_enough_and_ends_in_silence(self):
        run, _, samples = self.perform(pathlib.Path("phrases/blues.txt").read_text())
        self.assertEqual(run.returncode, 0)
        self.assertTrue(0.3 < max(map(abs, samples)) / 32767 < 0.6)
        self.assertEqual(set(samples[-4000:]), {0})

    def test_the_demos_are_the_very_files_that_they_have_always_been(self):
        for path, expected in demo_hashes.items():
            self.assertEqual(self.hash_of_sound(pathlib.Path(path).read_text()), expected, path)

    def test_a_volume_of_0_changes_no_byte_of_the_demos(self):
        for path, expected in demo_hashes.items():
            script = pathlib.Path(path).read_text()
            after_each_command = re.sub(r"(?m)^[a-z].*$", r"\g<0>\nvolume 0", script)
            self.assertGreater(after_each_command.count("volume 0"), 20)
            self.assertEqual(self.hash_of_sound(after_each_command), expected, path)

    def test_a_volume_line_turns_the_rest_down_and_takes_no_time(self):
        run, _, samples = self.perform(f"{two_notes}{held}volume -6\n{held}")
        self.assertEqual((run.returncode, len(samples)), (0, 48000))
        ratio = math.hypot(*samples[36000:]) / math.hypot(*samples[12000:24000])
        self.assertAlmostEqual(20 * math.log10(ratio), -6, delta=0.1)

    def test_unreachable_notes_are_named_and_the_rest_is_played(self):
        run, _, samples = self.perform("scale 48000 5 440 440.5 20000\nhold 100 0.5 0.5 1\n")
        self.assertEqual(run.returncode, 1)
        self.assertEqual(
            [line for line in run.stdout.splitlines() if "unreachable" in line],
            [
                "note 0, 5.00 Hz: unreachable, too low",
                "note 2, 440.50 Hz: unreachable, too close to the note below",
                "note 3, 20000.00 Hz: unreachable, too high",
            ],
        )
        self.assertGreater(max(samples), 3000)

    def test_half_a_hole_sounds_between_two_notes(self):
        run, rate, samples = self.perform(f"{two_notes}hold 1000 0.5 0.5 0.5\n")
        self.assertEqual((run.returncode, len(samples)), (0, 48000))
        self.assert_sounds(samples[24000:], rate, 232.1)

    def test_comments_blank_lines_tabs_and_line_ends_change_no_byte(self):
        plain = self.sound_file_of("scale 48000 220\nhold 100 0.5 0.5 0\n")
        self.assertEqual(len(plain), 9644)
        untidy = "# A comment\r\n\r\nscale\t48000 220 # another\r\nhold 100 0.5 0.5 0"
        self.assertEqual(self.sound_file_of(untidy), plain)

    def test_a_scale_alone_gives_a_file_with_no_samples(self):
        self.assertEqual(len(self.sound_file_of("scale 48000 220\n")), 44)

    def test_the_key_overblows_and_is_up_if_it_is_left_out(self):
        run, rate, samples = self.perform(
            "registers 48000 2 200 225 600 675\n"
            "hold 500 0.5 0.5 1\nhold 500 0.5 0.5 1 1\nhold 500 0.5 0.5 0\n"
        )
        self.assertEqual((run.returncode, len(samples)), (0, 72000))
        for at, hz in enumerate([225, 675, 200]):
            self.assert_sounds(samples[at * 24000 + 6000 : (at + 1) * 24000], rate, hz)

    def test_a_ramp_moves_the_key(self):
        _, rate, samples = self.perform(
            "registers 48000 1 200 600\nhold 0 0.5 0.5 0\nramp 1000 0.5 0.5 0 1\nramp 1000 0.5 0.5 0\n"
        )
        for start, hz in [(6000, 200), (42000, 600), (84000, 200)]:
            self.assert_sounds(samples[start : start + 12000], rate, hz)

    def test_the_phrase_over_the_break_reaches_its_top_note_and_ends_in_silence(self):
        run, rate, samples = self.perform(pathlib.Path("phrases/break.txt").read_text())
        self.assertEqual(run.returncode, 0)
        self.assert_sounds(samples[int(4.3 * rate) : int(4.7 * rate)], rate, 1174.66)
        self.assertEqual(set(samples[-4000:]), {0})

    def test_unreachable_upper_notes_are_named(self):
        for pitches, line in [
            ("200 225 250 600 730 760", "note 4, 730.00 Hz: unreachable, too far from a twelfth"),
            ("5 220 247 400 660 741", "note 3, 400.00 Hz: unreachable, its partner"),
        ]:
            run, _, _ = self.perform(f"registers 48000 3 {pitches}\n")
            self.assertEqual(run.returncode, 1)
            self.assertIn(line, run.stdout)

    def test_a_bad_script_is_refused(self):
        for script, message in [
            ("", "line 0: expected scale"),
            ("hold 1 1 1 1", "line 1: expected scale"),
            ("scale 100 440", "line 1: the sample rate is out of range"),
            ("scale 48000 " + " ".join(map(str, range(101, 166))), "line 1: too many numbers"),
            ("scale 48000 220 0", "line 1: a pitch isn't a positive number"),
            ("scale 48000 440 220", "line 1: the scale has to rise"),
            (
                "registers 48000 1 200 225 600 675",
                "line 1: the lower register needs from half of the notes to all of them",
            ),
            ("registers 48000 2.5 200 225 600 675", "line 1: expected a count of lower notes"),
            ("registers 48000", "line 1: expected a count of lower notes"),
            ("registers 48000 1", "line 1: the scale has no notes"),
            ("scale 48000 440\nregisters 48000 1 440", "line 2: expected hold, ramp or volume"),
            ("scale 48000 440\nhold 1 1 1 1 1 1", "line 2: too many numbers"),
            ("scale 48000 440\nblow 1", "line 2: expected hold, ramp or volume"),
            ("scale 48000 220\nvolum 3\n", "line 2: expected hold, ramp or volume"),
            ("scale 48000 440\nhold 1 loud 1 1", "line 2: expected a number"),
            ("scale 48000 440\nhold 1 1", "line 2: expected MS BREATH LIP FINGERS"),
            ("scale 48000 440\nhold 1e12 1 1 1", "line 2: that length won't fit"),
            ("scale 48000 440\nhold -1 0.5 0.5 0", "line 2: that length won't fit"),
            (phrase + "hold 1", "line 3: expected MS BREATH LIP FINGERS"),
            (f"{two_notes}{held}volume 13\n{held}", "line 3: the volume has to be from -40 to 12"),
            (f"{two_notes}{held}volume nan\n{held}", "line 3: the volume has to be from -40 to 12"),
            (f"{two_notes}{held}volume\n{held}", "line 3: expected DB"),
            (f"{two_notes}{held}volume -6 1\n{held}", "line 3: too many numbers"),
            (f"{two_notes}{held}volume -6dB\n{held}", "line 3: expected a number"),
            (f"volume -6\n{two_notes}{held}{held}", "line 1: expected scale"),
        ]:
            self.assert_refused(script, message)

    def test_no_arguments_get_the_usage(self):
        run = subprocess.run([performer], cwd=self.folder, capture_output=True, text=True)
        self.assertEqual((run.returncode, run.stderr), (2, "usage: perform SCRIPT OUTPUT.wav\n"))
        self.assertEqual(list(self.folder.iterdir()), [])

    def test_a_path_that_leads_nowhere_is_named_and_no_sound_file_is_written(self):
        self.source.write_text(phrase)
        missing = self.folder / "missing" / "file"
        for source, sound in [(missing, self.sound), (self.source, missing)]:
            run = run_on(source, sound)
            self.assertEqual((run.returncode, run.stderr), (2, f"{missing}: {os.strerror(errno.ENOENT)}\n"))
            self.assertEqual(list(self.folder.iterdir()), [self.source])

    def test_swapping_the_two_paths_does_not_cost_the_phrase(self):
        self.assertEqual(self.run_script(phrase).returncode, 0)
        self.assertEqual(run_on(self.sound, self.source).returncode, 2)
        self.assertEqual(self.source.read_bytes(), phrase.encode())

    def test_no_two_names_for_the_script_let_it_be_changed(self):
        folder, source = self.folder, self.source
        source.write_text(phrase)
        os.link(source, f"{folder}/hard.wav")
        os.symlink("in.txt", f"{folder}/soft.wav")
        os.symlink("soft.wav", f"{folder}/softer.wav")
        os.symlink(".", f"{folder}/here")
        names = [f"{folder}/{name}" for name in ["in.txt", "hard.wav", "soft.wav", "softer.wav"]]
        names += [f"{folder}/./in.txt", f"{folder}/here/in.txt", os.path.relpath(source), "/dev/stdin"]

        for script, sound in itertools.product(names, repeat=2):
            source.write_text(phrase)
            with self.subTest(script=script, sound=sound), source.open() as stdin:
                run = run_on(script, sound, stdin)
                self.assertEqual(source.read_bytes(), phrase.encode())
                self.assertEqual((run.returncode, run.stderr), (2, f"{sound}: {same_file}\n"))

    def test_another_file_is_replaced_even_if_it_is_a_copy_of_the_script_or_a_link(self):
        copy, link = self.folder / "copy.txt", self.folder / "soft.wav"
        self.source.write_text(phrase)
        link.symlink_to(copy)
        for sound in [copy, link]:
            copy.write_text(phrase)
            self.assertEqual(run_on(self.source, sound).returncode, 0)
            self.assertEqual((self.source.read_text(), copy.read_bytes()[:4]), (phrase, b"RIFF"))


if __name__ == "__main__":
    unittest.main()
