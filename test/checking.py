"""How the scripts say what they expect."""


def expect(actual, wanted):
    assert actual == wanted, f"got {actual!r}, and not {wanted!r}"
