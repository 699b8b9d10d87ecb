"""How the scripts here run the built program, $PROGRAM. This file has no #! line, so it isn't run itself."""
import os
import resource
import subprocess


def crew(*arguments, store="ship", lines=()):
    """Runs a command that has to succeed, with `lines` as its input, and returns the lines that it printed."""
    command = [os.environ["PROGRAM"], store, *map(str, arguments)]
    done = subprocess.run(command, input="\n".join(lines), stdout=subprocess.PIPE, text=True, check=True)
    return done.stdout.splitlines()


def processor_time():
    """The seconds that all the commands so far have used."""
    usage = resource.getrusage(resource.RUSAGE_CHILDREN)
    return usage.ru_utime + usage.ru_stime
