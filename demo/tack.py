"""Prints ten readings a second from a yacht that tacks in a steady 12 knots of wind from 225.

The heading swings by 90 degrees, so a row that mixed two moments would show another direction.

With --slow-wind, the wind comes only once a second, on a line of its own, 10 ms after the rest.
"""
import math
import sys
import time

is_wind_slow = sys.argv[1:] == ["--slow-wind"]

for tick in range(50):
    wind_angle = 45 - 3 * min(max(tick - 10, 0), 30)
    boat_speed = 5 + 2 * abs(wind_angle) / 45
    heel = -20 * wind_angle / 45
    angle, drift = math.radians(wind_angle), math.radians(10 * heel / boat_speed**2)
    ahead = 12 * math.cos(angle) + boat_speed * math.cos(drift)
    abeam = 12 * math.sin(angle) + boat_speed * math.sin(drift)
    boat = f"heading={225 - wind_angle} boat_speed={boat_speed:.3f} heel={heel:.2f}"
    wind = (
        f"apparent_angle={math.degrees(math.atan2(abeam, ahead)):.3f}"
        f" apparent_speed={math.hypot(ahead, abeam):.3f}"
    )
    print(boat if is_wind_slow else f"{boat} {wind}", flush=True)
    time.sleep(0.01)
    if is_wind_slow and tick % 10 == 0:
        print(wind, flush=True)
    time.sleep(0.09)
