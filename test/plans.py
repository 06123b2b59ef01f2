"""Plans that several scripts share."""
CHAISE = "\nchaise left 500 850"

# An exact fit through a slanting gap, which uses up any cap in a few hundred generations.
SLANT = """sofa 2000 1000\nroom -4000..4000 -4000..4000\nstart 0 -2000\ngoal 0 2500
obstacle -4000..0 0..0\nobstacle 600..4000 800..800"""

# One over each flight of the stairwell.
LINTELS = "".join(f"\nceiling {x}..{x + 1000} 1250..1250 1500" for x in range(0, 88_000, 1100))


def stairwell(sofa, flights=80):
    lines = [f"sofa {sofa}", "room -3000..1000 -4000..0", "start -1000 -2000"]
    for number in range(flights):
        x = 1100 * number
        heading, top, landing = ("south", 0, "-1100..0") if number % 2 else ("north", 2500, "2500..3600")
        lines.append(f"flight {x}..{x + 1000} 0..2500 {heading}")
        if number < flights - 1:
            lines.append(f"landing {x}..{x + 2100} {landing}")
            lines.append(f"obstacle {x + 990}..{x + 1110} {top - 60}..{top + 60}")
    return "\n".join(lines + [f"room {x}..{x + 4000} -4000..0", f"goal {x + 2000} -2000"])


def fence(sofa, spacing, stagger=0, end=100_000):
    """Each gap between two pins has to be ruled out, in every layer, which makes a proof of millions of letters."""
    yield f"sofa {sofa}\nroom -9000..9000 {-end}..{end}\nstart -5000 0\ngoal 5000 0\n"
    for number, y in enumerate(range(-end, end + 1, spacing)):
        x = stagger * (number % 2)
        yield f"obstacle {x}..{x} {y}..{y}\n"


def bed_of_nails(sofa, count, line="obstacle {}"):
    """A room that's full of points, each of which is put into the line."""
    yield f"sofa {sofa}\nroom 0..6000 0..4000\nstart 100 100\ngoal 5900 3900\n"
    for number in range(count):
        x, y = 200 + number * 1237 % 5600, number * 4000 // count
        yield line.format(f"{x}..{x} {y}..{y}") + "\n"
