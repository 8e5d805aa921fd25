"""Measures a command's peak memory, for the scripts here and in bench/."""
import subprocess
import tempfile

MEGABYTE = 10**6


def peak_bytes(command, exit_code=0, **options):
    """Runs the command with its output discarded. The options are those of subprocess.run."""
    with tempfile.NamedTemporaryFile("r") as kibibytes:
        timed = ["time", "-q", "-f%M", f"-o{kibibytes.name}", *command]
        done = subprocess.run(timed, stdout=subprocess.DEVNULL, **options)
        if done.returncode != exit_code:
            raise RuntimeError(f"{command} exited with {done.returncode}, and not {exit_code}")
        return int(kibibytes.read()) * 1024
