"""Times a step of a script."""
import time
from contextlib import contextmanager


@contextmanager
def timed(step, limit_in_seconds=float("inf")):
    """Prints how long the block took, even if it failed."""
    started = time.monotonic()
    try:
        yield
    finally:
        seconds = time.monotonic() - started
        print(f"{step} took {seconds:.2f} s.")
    assert seconds < limit_in_seconds
