"""Helpers for the Python scripts. This has no #! line, so it isn't run as a test."""


def label(position):
    """Returns a position's designation, such as (c) or (bb)."""
    return "(" + chr(ord("a") + position % 26) * (position // 26 + 1) + ")"
