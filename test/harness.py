"""What the scripts share. Each of them starts in an empty folder, with the built program in $PROGRAM."""
import os
import resource
import subprocess
import tempfile

PROGRAM = os.environ["PROGRAM"]
TOP = os.getcwd()


def run(*arguments, code=0, **options):
    """Runs the program, which has to exit with `code`. The `options` are those of subprocess.run."""
    result = subprocess.run([PROGRAM, *map(str, arguments)], capture_output=True, **options)
    assert result.returncode == code, (arguments, result.returncode, result.stderr)
    return result


def limited(kind, most):
    """A `preexec_fn` that limits one of the program's resources."""
    return lambda: resource.setrlimit(kind, (most, most))


def enter_new_folder():
    os.chdir(tempfile.mkdtemp(dir=TOP))


def check(function):
    """Marks a function as a check, and runs it at once. A failure's traceback then has its name."""
    function()
