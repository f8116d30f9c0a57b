"""Starts the built program, $PROGRAM, for the scripts."""
import os
import resource
import subprocess
from dataclasses import dataclass, field
from pathlib import Path

PREVIEW = Path("preview.png")


@dataclass
class Answer:
    """What a run gave. Two answers are equal however long they took."""
    code: int
    printed: str = ""
    message: str = ""
    preview: bytes | None = field(default=None, repr=False)
    seconds: float = field(default=0, compare=False)  # This is the work of all the cores.


def refusal(code, message):
    return Answer(code, message=f"quiltplan: {message}\n")


def start(*arguments, cores=None, **options):
    """Returns the running process. The options are Popen's, and both outputs are pipes by default."""
    environment = os.environ | ({"STET_CORES": str(cores)} if cores else {})
    options = {"stdout": subprocess.PIPE, "stderr": subprocess.PIPE} | options
    return subprocess.Popen([os.environ["PROGRAM"], *arguments], env=environment, **options)


def finish(process, piped=None, timeout=None):
    """Gives a process any piped bytes, and waits for its Answer."""
    before = resource.getrusage(resource.RUSAGE_CHILDREN).ru_utime
    with process:
        try:
            printed, message = process.communicate(piped, timeout)
        finally:
            process.kill()
    seconds = resource.getrusage(resource.RUSAGE_CHILDREN).ru_utime - before
    return Answer(process.returncode, (printed or b"").decode(), message.decode(), seconds=seconds)


def run(*arguments, with_preview=False, piped=None, timeout=None, **options):
    """Returns the Answer, whatever its exit code."""
    if with_preview:
        PREVIEW.unlink(missing_ok=True)
        arguments += "--preview", PREVIEW
    stdin = subprocess.DEVNULL if piped is None else subprocess.PIPE
    answer = finish(start(*arguments, stdin=stdin, **options), piped, timeout)
    if with_preview and PREVIEW.exists():
        answer.preview = PREVIEW.read_bytes()
    return answer


def plan(*arguments, **options):
    """Does the same for a run that has to give a plan."""
    answer = run(*arguments, **options)
    assert answer.code == 0, answer
    return answer
