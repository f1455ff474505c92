"""Three sample helpers. Angles are in degrees, positive to starboard, and speeds are in knots."""
import math
import sys
import time


def leeway(heel, boat_speed):
    if boat_speed < 1:
        raise ValueError("too slow to tell")
    return [10 * heel / boat_speed**2]


def true_wind(apparent_angle, apparent_speed, boat_speed, leeway, heading):
    apparent, drift = math.radians(apparent_angle), math.radians(leeway)
    ahead = apparent_speed * math.cos(apparent) - boat_speed * math.cos(drift)
    abeam = apparent_speed * math.sin(apparent) - boat_speed * math.sin(drift)
    angle = math.degrees(math.atan2(abeam, ahead))
    return [angle, math.hypot(ahead, abeam), (heading + angle) % 360]


def target_speed(wind_angle, wind_speed):
    time.sleep(0.25)  # This is slower than the sensors, so that sets get skipped.
    if abs(wind_angle) < 25:
        raise ValueError("head to wind")
    return [2.6 * math.sqrt(wind_speed) * math.sin(math.radians(abs(wind_angle) / 2 + 30))]


calculate = {f.__name__: f for f in (leeway, true_wind, target_speed)}[sys.argv[1]]
for line in sys.stdin:
    ticket, *inputs = line.split()
    try:
        answer = [round(output, 1) for output in calculate(*map(float, inputs))]
    except ValueError as reason:
        answer = ["error", reason]
    print(ticket, *answer, flush=True)
