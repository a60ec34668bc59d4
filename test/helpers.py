"""What the scripts in test/ and slow/ share. PROGRAM is the full path of the built program."""
import array, csv, os, subprocess, wave

PROGRAM = os.environ["PROGRAM"]
RATE = 8000


def run(*arguments):
    """Returns what the program prints. It has to succeed."""
    return subprocess.check_output([PROGRAM, *arguments]).decode()


def read(path):
    with wave.open(path) as file:
        return array.array("h", file.readframes(file.getnframes()))


def write(path, samples):
    """Writes a WAV file from an array such as `read` returns, or from a list, which is rounded."""
    if isinstance(samples, list):
        samples = array.array("h", map(round, samples))
    with wave.open(path, "wb") as file:
        file.setparams((1, 2, RATE, 0, "NONE", ""))
        file.writeframes(samples.tobytes())


def rows_of(log):
    return list(csv.DictReader(log.splitlines()))


def plays(rows):
    return [row for row in rows if row["track"] and row["start_sample"]]
