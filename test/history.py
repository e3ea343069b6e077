"""Writes and reads the program's file of timings."""
import json
from pathlib import Path


def write_history(path, seconds):
    """Each task has one timing, of so many seconds."""
    timing = lambda took: {"start": "1970-01-01T00:00:00Z", "took_ms": took * 1000}
    timings = {name: [timing(took)] for name, took in seconds.items()}
    Path(path).write_text(json.dumps({"timings": timings}))


def read_history(path):
    """Returns the seconds that each task took, which has to have just one timing."""
    timings = json.loads(Path(path).read_text())["timings"]
    return {name: timing["took_ms"] / 1000 for name, [timing] in timings.items()}
