"""Runs of the largest size, in several shapes. Each takes the digest that all of its files have."""
MAX_STEPS = 10_000
MAX_RECORD_BYTES = 4 << 20


def chain(digest):
    """The most steps, each of which reads the two before it."""
    return [
        {
            "name": f"step {i} ".ljust(120, "n"),
            "inputs": {f"f{j}": digest for j in (i - 1, i)},
            "outputs": {f"f{i + 1}": digest},
        }
        for i in range(MAX_STEPS)
    ]


def dense(digest):
    """The most links: each step reads all those before it, and has the longest name."""
    return [
        {
            "name": str(i).ljust(200, "n"),
            "inputs": {str(j): digest for j in range(i + 1)},
            "outputs": {str(i + 1): digest},
        }
        for i in range(335)
    ]


def wide(digest):
    """One step reads as many files as fit."""
    return [{"name": "a", "inputs": {str(i): digest for i in range(55_000)}, "outputs": {"end": digest}}]


def spread(digest):
    """One step writes as many files as fit, and each is compared under the tolerance."""
    return [{"name": "a", "outputs": {str(i): digest for i in range(55_000)}}]


def many_settings(digest):
    settings = {str(i): int(digest, 16) % 9 for i in range(380_000)}
    return [{"name": "a", "settings": settings, "outputs": {"end": digest}}]


def one_setting(digest):
    return [{"name": "a", "settings": {"all": [int(digest, 16) % 9] * 2_090_000}, "outputs": {"end": digest}}]


SHAPES = (chain, dense, wide, spread, many_settings, one_setting)
