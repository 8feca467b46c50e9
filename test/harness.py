"""Writes registers and times the built program, $PROGRAM, for the scripts beside this file."""
import os
import resource
import subprocess

HEADINGS = {
    "companies": "company,name,dissolved",
    "thresholds": "status,votes,control",
    "classes": "company,class,votes_per_share,issued,from,to",
    "holdings": "holder,company,class,shares,from,to",
    "statuses": "company,status,from,to",
}
OPTIONAL_COLUMNS = {"classes": "equity_per_share", "holdings": "voted_by"}


def write_register(folder, sheets):
    """Takes each sheet's rows, without a heading. If they have a cell to spare, it's for the sheet's
    optional column. More than half of the votes make a subsidiary, and there's no other status."""
    sheets = {**sheets, "thresholds": ["subsidiary,more than 50%,yes"]}
    os.makedirs(folder, exist_ok=True)
    for name, heading in HEADINGS.items():
        rows = sheets[name]
        if rows and rows[0].count(",") > heading.count(","):
            heading += f",{OPTIONAL_COLUMNS[name]}"
        with open(f"{folder}/{name}.csv", "w") as file:
            file.write("\n".join([heading] + rows) + "\n")


def processor_time():
    usage = resource.getrusage(resource.RUSAGE_CHILDREN)
    return usage.ru_utime + usage.ru_stime


def run_timed(arguments, timeout=None):
    """Runs a command with C0 as the parent. Returns how it ended, and its processor time, which
    doesn't count any waiting."""
    command = [os.environ["PROGRAM"], *arguments.split(), "--parent", "C0"]
    started = processor_time()
    done = subprocess.run(command, capture_output=True, timeout=timeout)
    return done, processor_time() - started
