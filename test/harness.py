"""What the scripts share: running the built program, $PROGRAM, and drawing levels for it."""
import dataclasses, os, pathlib, subprocess, sys, tempfile

LEVELS = pathlib.Path(__file__).parent / "../levels"
WORKBOOK = (LEVELS / "workbook.txt").read_text()


@dataclasses.dataclass
class Run:
    """The seconds are those of work on all cores. They and the peak are this run's alone."""
    output: str
    seconds: float
    peak_bytes: int

    @property
    def lines(self):
        """The lines under the first level's heading."""
        return self.output.splitlines()[1:]


def start(level, command, *arguments, cores=None):
    """Starts a command on the text of a level, or of several, and returns its process."""
    env = os.environ if cores is None else {**os.environ, "STET_CORES": str(cores)}
    with tempfile.TemporaryFile("w+") as file:
        file.write(level)
        file.seek(0)
        return subprocess.Popen([os.environ["PROGRAM"], command, "-", *map(str, arguments)],
                                stdin=file, stdout=subprocess.PIPE, text=True, env=env)


def run(level, command, *arguments, codes=(0,), cores=None):
    """Runs a command to its end, which has to come with one of the exit codes."""
    with start(level, command, *arguments, cores=cores) as process:
        output = process.stdout.read()
        _, status, usage = os.wait4(process.pid, 0)
        process.returncode = os.waitstatus_to_exitcode(status)

    assert process.returncode in codes, (process.returncode, command, arguments, level, output)
    return Run(output, usage.ru_utime, usage.ru_maxrss * (1 if sys.platform == "darwin" else 1024))


def check_replays(level, letters):
    assert run(level, "review", letters).lines[-1].startswith("Solved already"), letters


def walled(rows, width=62):
    """Pads the rows to a width, which is the greatest by default, and puts a wall around them."""
    edge = "#" * (width + 2)
    return "\n".join([edge] + [f"#{row:{width}}#" for row in rows] + [edge])
