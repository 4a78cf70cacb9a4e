"""What the scripts here and in slow/ share. They run the built program, which PROGRAM names."""
import json
import os
import subprocess
import tempfile

PROJECT = os.path.join(os.path.dirname(__file__), "..")


def load(path):
    with open(os.path.join(PROJECT, path)) as file:
        return json.load(file)


def sample(times_the_charge=1):
    greenhouse = load("greenhouses/glasshouse.json")
    for sensor in greenhouse["sensors"]:
        sensor["charge"] *= times_the_charge
    return greenhouse


class Report:
    def __init__(self, text):
        self.text = text

    def cells(self, label):
        """Returns the cells that follow this label, in the first row that has it."""
        line = next(line for line in self.text.splitlines() if line.startswith(f"  {label} "))
        return line[len(label) + 2 :].split()

    def row(self, label):
        """Returns a row's figures for taking turns and for fixed collectors."""
        return [int(cell.replace(",", "")) for cell in self.cells(label)[:2]]

    def total(self, *labels):
        return [sum(column) for column in zip(*map(self.row, labels))]


def run(greenhouse, *options):
    """Returns the program's report, having checked that it adds up."""
    with tempfile.NamedTemporaryFile("w") as file:
        json.dump(greenhouse, file)
        file.flush()
        report = Report(subprocess.check_output([os.environ["PROGRAM"], file.name, *options], text=True))

    charge = sum(sensor["charge"] for sensor in greenhouse["sensors"])
    assert report.row("starting charge") == [charge, charge]
    went_to = ["sensing", "whispering", "listening", "uploading", "remaining"]
    if "--visit-every" in options:
        assert report.total(*went_to, "thrown away") == report.total("starting charge", "new batteries")
    else:
        assert report.total(*went_to) == [charge, charge]
    fates = ["reached the house", "still waiting", "stranded in dead sensors"]
    assert report.total(*fates) == report.row("taken")
    return report


def time_three_coin_cells(upload_every, *options):
    """Runs daily.json with this upload period, and returns the seconds of work and the report."""
    greenhouse = {**load("test/data/daily.json"), "upload_every": upload_every}
    start = os.times().children_user
    report = run(greenhouse, *options)
    return os.times().children_user - start, report
