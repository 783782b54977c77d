"""Runs the built program, which $PROGRAM names, and reads its report."""
import dataclasses
import os
import subprocess
import time

SORTED = "SORTED, stiffest first"


@dataclasses.dataclass
class Report:
    text: str
    seconds: float

    def table(self, title):
        """Returns a dict of cells by heading for each row. Only a last cell may hold spaces."""
        lines = self.text.partition(title + "\n")[2].partition("\n\n")[0].splitlines()
        if not lines:
            return []
        headings = lines[0].split()
        return [dict(zip(headings, line.split(maxsplit=len(headings) - 1))) for line in lines[1:]]

    def boards(self, title):
        """Returns a table's rows by the labels of their boards."""
        return {cells["Board"]: cells for cells in self.table(title)}

    def ends_with(self, *lines):
        return self.text.endswith("".join(f"\n{line}" for line in lines) + "\n")


def run(*arguments):
    start = time.monotonic()
    text = subprocess.check_output([os.environ["PROGRAM"], *arguments], text=True)
    return Report(text, time.monotonic() - start)
