"""Lets the scripts here talk to the built program while it runs."""
import os
import subprocess

PROGRAM = os.environ["PROGRAM"]


class Game:
    def __init__(self, *arguments, prefix=()):
        pipes = {stream: subprocess.PIPE for stream in ["stdin", "stdout", "stderr"]}
        self.process = subprocess.Popen([*prefix, PROGRAM, *arguments], text=True, **pipes)
        self.say("look")  # This reads past the greeting, which has a board of its own.

    def say(self, line):
        """Returns the answer. A line of nonsense follows, to mark where the answer ends."""
        self.process.stdin.write(line + "\nnonsense\n")
        self.process.stdin.flush()
        answer = ""
        for printed in self.process.stdout:
            if printed.startswith("The footman looks blank"):
                return answer
            answer += printed
        raise AssertionError(f"the program ended after {line!r}: {self.process.stderr.read()}")

    def end_with(self, lines):
        """Returns the exit code, the answers to these lines, and standard error."""
        self.process.stdout.readline()  # A blank line follows the last answer.
        self.process.stdin.write(lines)
        self.process.stdin.close()
        answers, errors = self.process.stdout.read(), self.process.stderr.read()
        return self.process.wait(), answers, errors

    def kill(self):
        self.process.kill()
        self.process.wait()
