#!/usr/bin/env python3
# A long stretch with no measured day mustn't take much more memory than the same year does in full.
import datetime, os, subprocess

PROGRAM = os.environ["PROGRAM"]
ROWS = range(40)
DATES = [datetime.date(2026, 1, 1) + datetime.timedelta(day) for day in range(365)]
STRETCH = DATES[40:330]
HEALTHY = "45,900,25,false"


# `cells` are the numbers of each reading in the stretch, or None if it has no lines.
def write_farm(name, cells, diary=""):
    os.mkdir(name)
    with open(f"{name}/readings.csv", "w") as readings, open(f"{name}/robots.csv", "w") as robots:
        readings.write("time,row,energy_kwh,sunlight_w_m2,panel_temp_c,limited\n")
        robots.write("time,robot,row\n")
        for date in DATES:
            numbers = cells if STRETCH[0] <= date <= STRETCH[-1] else HEALTHY
            for row in ROWS:
                robots.write(f"{date} 22:00,Falcon,{row}\n")
                for hour in range(6, 18) if numbers else []:
                    readings.write(f"{date} {hour:02}:00,{row},{numbers}\n")
    with open(f"{name}/rain.csv", "w") as rain, open(f"{name}/diary.csv", "w") as events:
        rain.write("time,rain_mm\n")
        events.write(f"time,until,row,event\n{diary}")


def peak_memory(*arguments):
    child = subprocess.Popen([PROGRAM, *arguments], stdout=subprocess.DEVNULL)
    _, status, usage = os.wait4(child.pid, 0)
    assert status == 0, arguments
    return usage.ru_maxrss


write_farm("full", HEALTHY)
write_farm("blank", "45,900,,false")
write_farm("zero", "0,900,25,false")
write_farm("limited", "20,900,25,true")
write_farm("no_lines", None)
write_farm("odd", "1,900,25,false")
write_farm("fault", HEALTHY, f"{STRETCH[0]},{STRETCH[-1]},,fault\n")

too_large = []
for command in [["list", "robots"], ["list", "passes"], ["chart"]]:
    usual = peak_memory(*command, "full")
    for farm in ["blank", "zero", "limited", "no_lines", "odd", "fault"]:
        times = peak_memory(*command, farm) / usual
        if times >= 1.5:
            too_large.append(f"{' '.join(command)} {farm} took {times:.1f} times the memory")
assert not too_large, "\n".join(too_large)
