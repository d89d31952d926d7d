"""Runs the built program, $PROGRAM, for the scripts in test/ and slow/."""
import os
import re
import subprocess
import threading

PROGRAM = os.environ["PROGRAM"]
DEFAULT_CAP = 262_144
DEFAULT_BUFFER = 1_048_576

# The forms of answer that tell of some work.
WRITE = r"(ok|refused: .+) \(quota \d+, work \d+\)"
STEP = r"(more|done) \(work \d+, debt \d+\)"
DONE = r"done \(work \d+, debt 0\)"


def run(*arguments, lines=(), exit_code=0):
    """Runs a command to its end, checks its exit code, and returns the result."""
    text = "".join(line + "\n" for line in lines)
    result = subprocess.run([PROGRAM, *arguments], input=text, capture_output=True, text=True)
    assert result.returncode == exit_code, (arguments, result.returncode, result.stderr)
    return result


def paced(*arguments, lines=(), exit_code=0):
    """Like `run`, but returns the lines that the command printed."""
    return run(*arguments, lines=lines, exit_code=exit_code).stdout.splitlines()


def start(*arguments, **options):
    """Starts a command with pipes of text, unless the options for Popen say otherwise."""
    pipes = {"stdin": subprocess.PIPE, "stdout": subprocess.PIPE, "text": True}
    return subprocess.Popen([PROGRAM, *arguments], **{**pipes, **options})


def kill(process):
    process.kill()
    process.wait()


def send(batch, requests):
    batch.stdin.writelines(request + "\n" for request in requests)
    batch.stdin.flush()


def receive(batch, count):
    return [batch.stdout.readline().rstrip("\n") for _ in range(count)]


def ask(batch, request):
    """Returns a batch's answer, and leaves its input open."""
    send(batch, [request])
    return receive(batch, 1)[0]


def ask_all(batch, requests):
    """Like `ask`, for more requests than a pipe may hold."""
    sender = threading.Thread(target=send, args=(batch, requests))
    sender.start()
    answers = receive(batch, len(requests))
    sender.join()
    return answers


def work_of(answer, form=f"{WRITE}|{STEP}"):
    assert re.fullmatch(form, answer), answer
    return int(re.search(r"work (\d+)", answer)[1])


def idle_work(store):
    found = re.search(r"idle work: (\d+)", run("report", store, "--last", "0").stdout)
    return int(found[1]) if found else 0
