# Prints the table of cones in tests/square.tests. It uses Snyder's formulas, with enough digits
# for the cones on which they lose too many as floats. It needs mpmath.
from mpmath import cos, log, mp, mpf, pi, radians, sin, sqrt, tan

mp.dps = 70


# Returns the cone constant, and the distance from the apex to the parallel at phi.
def cone(preserves, a, b, phi):
    if preserves == "angles":
        t_a, t_b, t = (tan(pi / 4 + each / 2) for each in (a, b, phi))
        n = log(cos(a) / cos(b)) / log(t_b / t_a)
        return n, cos(a) * (t_a / t) ** n / n
    if preserves == "areas":
        n = (sin(a) + sin(b)) / 2
        return n, sqrt(cos(a) ** 2 + 2 * n * (sin(a) - sin(phi))) / n
    n = (cos(a) - cos(b)) / (b - a)
    return n, cos(a) / n + a - phi


# Returns the right edge of a northern cone's square, in meters.
def edge(preserves, first, second):
    a, b = radians(mpf(first)), radians(mpf(second))
    n, rho_0 = cone(preserves, a, b, 0)
    offsets = []
    for limit in (-60.0, 85.0511287798066):
        _, rho = cone(preserves, a, b, radians(mpf(limit)))
        for angle in (0, min(pi / 2, n * pi), n * pi):
            offsets += [rho * sin(angle), rho_0 - rho * cos(angle)]
    return float(6378137 * max(map(abs, offsets)))


close = [(40.0, 40.01), (40.0, 40.0001), (40.0, 40.000000001)]
nearly_mirrored = [(-30.0, 30.001), (-30.0, 30.0000001), (-30.0, 30.00000000001)]
for first, second in close + nearly_mirrored:
    edges = (edge(preserves, first, second) for preserves in ("angles", "areas", "distances"))
    print(f"  ({first}, {second}, [{', '.join(f'{each:_.8f}' for each in edges)}]),")
