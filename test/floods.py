"""Piles up pieces and invitations, for the scripts in test/ and slow/."""
VANDAL, LONGEST_NAME = "vandal@example.com", "🐋" * 100


def flood_bench(lab):
    """Returns 150,000 fragments of block 1. They come to more than the 64 MiB that a change holds."""
    pieces = [lab.add_block("A")]
    while len(pieces) < 150_000:
        pieces += lab.call("bench/split", id=pieces.pop(0), names=[LONGEST_NAME] * 50)
    return pieces


def guest_name(number):
    return f"{number}{LONGEST_NAME}"[:100]


def flood_invitations(lab, count):
    for number in range(count):
        email = f"guest{number}@example.com"
        lab.call("people/invite", name=guest_name(number), email=email, role="curator")
