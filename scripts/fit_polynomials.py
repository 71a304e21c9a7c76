#!/usr/bin/env python3
"""Prints the coefficients that src/trig.stet uses. It needs mpmath.

Each is a Chebyshev fit, worked out to 60 digits and then rounded, with the highest power first.
"""
from math import nextafter

from mpmath import atan, atanh, chebyfit, expm1, log, mp, mpf, pi, sin, sqrt, tan

mp.dps = 60
degree = pi / 180


def odd(f):
    """Returns the function g for which f(x) = x * g(x * x)."""
    return lambda square: f(sqrt(square)) / sqrt(square)


def fit(f, low, high, count):
    terms, error = chebyfit(lambda x: f(x or mpf("1e-30")), [low, high], count, error=True)
    assert error < 1e-16 * abs(terms[-1]), "this needs more terms"
    return [float(term) for term in terms]


def exact_at_right_angle(terms):
    """Nudges the sine's cubic term until rounding gives exactly 1 at 90 degrees."""
    while True:
        total = 0.0
        for term in terms:
            total = float(mpf(total) * 90**2 + term)  # A fused multiply-add.
        if 90 * total == 1:
            return terms
        terms[-2] = nextafter(terms[-2], 1 - 90 * total + terms[-2])


def mercator_rest(latitude):
    return atanh(sin(latitude * degree)) - log((90 + latitude) / (90 - latitude))


tables = {
    "sin": exact_at_right_angle(fit(odd(lambda x: sin(x * degree)), 0, 90**2, 9)),
    "atan": fit(odd(lambda x: atan(x) / degree), 0, tan(pi / 8) ** 2, 12),
    "ln": fit(odd(lambda x: 2 * atanh(x)), 0, mpf("0.201") ** 2, 8),
    "exp": fit(lambda x: expm1(x) / x, -log(2) / 2, log(2) / 2, 12),
    "mercator": fit(odd(mercator_rest), 0, 86**2, 10),
}
for name, terms in tables.items():
    print(f"const {name}_terms = {terms}")
