#!/usr/bin/env python3
"""Times a build on a made-up cluster of offshore farms.

    bench/load.py PROGRAM [WORD...]

It runs the jobs whose names have one of the words, or else all of them. The inputs, and what each
job printed, are left in tmp/load/, so that two builds can be compared.
"""
import math
import os
import random
import subprocess
import sys
import time

FOLDER = "tmp/load"

# Each has a name, a diameter, a hub height and a rated power.
MODELS = [("8MW", 164, 105, 8000), ("10MW", 193, 119, 10000), ("15MW", 236, 150, 15000)]


def curves():
    yield "model,speed_mps,power_kw,thrust_coefficient"
    for name, diameter, _, rated in MODELS:
        scale = 0.5 * 1.225 * math.pi * diameter * diameter / 4 * 0.46 / 1000
        knee = (rated / scale) ** (1 / 3)
        for speed in (3 + row / 2 for row in range(45)):
            thrust = (0.86 - 0.012 * (min(speed, knee) - 3)) * min(knee / speed, 1) ** 3.1
            yield f"{name},{speed},{min(rated, scale * (speed**3 - 20)):.1f},{thrust:.4f}"


def turbines(farms, columns):
    yield "name,x_m,y_m,hub_height_m,diameter_m,model"
    for farm in range(farms):
        model, diameter, height, _ = MODELS[farm % 3]
        east = 400_000 + 20_000 * (farm % columns) + random.uniform(-1500, 1500)
        north = 6_000_000 + 20_000 * (farm // columns) + random.uniform(-1500, 1500)
        angle = random.uniform(0, math.pi)
        along, between = random.uniform(5, 7), random.uniform(5, 7)
        for index in range(100):
            u = diameter * ((index % 10 - 4.5) * along + random.uniform(-0.3, 0.3))
            v = diameter * ((index // 10 - 4.5) * between + random.uniform(-0.3, 0.3))
            x = east + u * math.cos(angle) - v * math.sin(angle)
            y = north + u * math.sin(angle) + v * math.cos(angle)
            yield f"F{farm}T{index},{x:.1f},{y:.1f},{height},{diameter},{model}"


def rose():
    yield "direction_deg,speed_mps,frequency"
    for direction in range(360):
        share = 1 + 0.6 * math.cos(math.radians(direction - 240))
        for speed in range(1, 31):
            weibull = (speed / 11) ** 1.2 * math.exp(-((speed / 11) ** 2.2))
            yield f"{direction},{speed},{share * weibull:.6g}"


def hourly():
    yield "direction_deg,speed_mps,frequency"
    for _ in range(175_200):
        direction = math.degrees(random.vonmisesvariate(math.radians(240), 0.7)) % 360
        yield f"{direction:.1f},{random.weibullvariate(11, 2.2):.2f},1"


def forecast():
    yield "shift,crews,hours,direction_deg,speed_mps"
    direction, speed = 240, 9
    for hour in range(28 * 12):
        direction = (direction + random.gauss(0, 6)) % 360
        speed = max(0.5, speed + 0.05 * (9.5 - speed) + random.gauss(0, 1))
        yield f"S{hour // 12},6,1,{direction:.1f},{speed:.1f}"


def jobs_file(job, names):
    """Writes a wind limit and two weeks' dates for each turbine, and returns the file's name."""
    with open(f"{job}.csv", "w") as file:
        file.write("turbine,max_wind_mps,earliest,latest\n")
        for index, name in enumerate(names):
            first = (0, 0, 7, 14, 14)[index % 5]
            file.write(f"{name},{(12, 15, '')[index % 3]},S{first},S{first + 13}\n")
    return f"{job}.csv"


def fixed_file(job, names):
    """Writes a jobs file that leaves each turbine just one shift, and returns its name."""
    with open(f"{job}-fixed.csv", "w") as file:
        file.write("turbine,max_wind_mps,earliest,latest\n")
        for index, name in enumerate(names):
            file.write(f"{name},,S{index % 25},S{index % 25}\n")
    return f"{job}-fixed.csv"


def jobs():
    for command in ("losses", "shading"):
        for size in ("1k", "10k"):
            for winds in ("rose", "hourly"):
                yield f"{command}-{size}-{winds}", f"-t {size}.csv {command} {winds}.csv"

    names = [f"F{farm}T{index}" for farm in range(10) for index in range(100)]
    for job, command, chosen in (
        ("rank-1000", "rank", names),
        ("plan-150", "plan", random.sample(names, 150)),
        ("plan-12", "plan", random.sample(names, 12)),
        ("plan-12-in-a-row", "plan", names[:12]),
    ):
        start = f"-t 1k.csv --spread 15 {command} forecast.csv"
        yield job, f"{start} {' '.join(chosen)}"
        yield f"{job}-jobs", f"{start} --jobs {jobs_file(job, chosen)}"

    for count, spread in ((150, 15), (12, 30)):
        job, start = f"neighbors-{count}", f"-t 10k.csv --spread {spread}"
        for command in ("rank", "plan"):
            yield f"{job}-{command}", f"{start} {command} forecast.csv {' '.join(names[:count])}"
        yield f"{job}-fixed", f"{start} plan forecast.csv --jobs {fixed_file(job, names[:count])}"


def run(program, arguments, output):
    """Returns the seconds and the megabytes that one run took."""
    command = ["time", "-f", "%M", program, "-c", "curves.csv", *arguments.split()]
    with open(output, "w") as file:
        start = time.time()
        ended = subprocess.run(command, stdout=file, stderr=subprocess.PIPE, check=True)
        return time.time() - start, int(ended.stderr) / 1024


def main():
    program, words = os.path.abspath(sys.argv[1]), sys.argv[2:]
    os.makedirs(FOLDER, exist_ok=True)
    os.chdir(FOLDER)
    random.seed(1)
    for name, lines in (
        ("curves", curves()),
        ("1k", turbines(10, 4)),
        ("10k", turbines(100, 10)),
        ("rose", rose()),
        ("hourly", hourly()),
        ("forecast", forecast()),
    ):
        with open(f"{name}.csv", "w") as file:
            file.writelines(line + "\n" for line in lines)

    for job, arguments in jobs():
        if words and not any(word in job for word in words):
            continue

        runs = []
        while len(runs) < 15 and sum(seconds for seconds, _ in runs) < 3:
            runs.append(run(program, arguments, f"{job}.{os.path.basename(program)}"))
        print("{:22} {:8.3f} s {:7.1f} MB".format(job, *min(runs)), flush=True)


main()
