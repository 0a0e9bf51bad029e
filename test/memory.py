#!/usr/bin/env python3
# A long stretch with no measured day mustn't take much more memory than the same year does in full.
import datetime, os, subprocess

PROGRAM = os.environ["PROGRAM"]
ROWS = range(40)
DATES = [datetime.date(2026, 1, 1) + datetime.timedelta(day) for day in range(365)]
STRETCH = DATES[40:330]
HEALTHY = "45,900,25,false"


# `cells` are the numbers of each reading in the stretch.
def write_farm(name, cells):
    os.mkdir(name)
    with open(f"{name}/readings.csv", "w") as readings, open(f"{name}/robots.csv", "w") as robots:
        readings.write("time,row,energy_kwh,sunlight_w_m2,panel_temp_c,limited\n")
        robots.write("time,robot,row\n")
        for date in DATES:
            numbers = cells if STRETCH[0] <= date <= STRETCH[-1] else HEALTHY
            for row in ROWS:
                robots.write(f"{date} 22:00,Falcon,{row}\n")
                readings.writelines(f"{date} {hour:02}:00,{row},{numbers}\n" for hour in range(6, 18))
    with open(f"{name}/rain.csv", "w") as rain:
        rain.write("time,rain_mm\n")


def peak_memory(*arguments):
    child = subprocess.Popen([PROGRAM, *arguments], stdout=subprocess.DEVNULL)
    _, status, usage = os.wait4(child.pid, 0)
    assert status == 0, arguments
    return usage.ru_maxrss


write_farm("full", HEALTHY)
write_farm("blank", "45,900,,false")
times = peak_memory("list", "robots", "blank") / peak_memory("list", "robots", "full")
assert times < 1.5, f"it took {times:.1f} times the memory"
