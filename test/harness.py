# What the Python scripts share: how to give the built program its two files, run it and read its
# lines.
import contextlib
import json
import os
import subprocess

TIME_LIMIT_S = 50


def slot(name, key, service="shops"):
    """A slot whose card "first" needs one record, and whose card "spare" needs none."""
    lookup = {"name": "record", "service": service, "key": key}
    return {"name": name, "cards": [
        {"name": "first", "lookups": [lookup], "required": {"title": "{record.name}"}},
        {"name": "spare", "required": {"title": "Explore"}},
    ]}


def records(keys):
    return {key: {"name": key} for key in keys}


@contextlib.contextmanager
def started(layout, services, *options):
    """Starts the program, and makes sure that it has ended when the block does."""
    for name, contents in [("layout.json", layout), ("services.json", services)]:
        with open(name, "w") as file:
            json.dump(contents, file)

    command = [os.environ["PROGRAM"], *options, "layout.json", "services.json"]
    with subprocess.Popen(command, stdout=subprocess.PIPE, bufsize=0) as process:
        try:
            yield process
        finally:
            process.kill()


def finish(process, already_read=b"", time_limit_s=TIME_LIMIT_S):
    """Waits for the program to succeed, and returns its lines."""
    rest, _ = process.communicate(timeout=time_limit_s)
    assert process.returncode == 0, process.returncode
    return [json.loads(line) for line in (already_read + rest).splitlines()]


def run(layout, services, *options):
    with started(layout, services, *options) as process:
        return finish(process)


def winners(lines):
    """The name of each slot's card, from the top down."""
    return [line["card"] for line in lines if line["type"] == "slot"]
