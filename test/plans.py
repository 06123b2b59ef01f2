"""Plans that several scripts share."""
CHAISE = "\nchaise left 500 850"

# An exact fit through a slanting gap, which uses up any cap in a few hundred generations.
SLANT = """sofa 2000 1000\nroom -4000..4000 -4000..4000\nstart 0 -2000\ngoal 0 2500
obstacle -4000..0 0..0\nobstacle 600..4000 800..800"""


def stairwell(sofa, flights=80):
    lines = [f"sofa {sofa}", "room -3000..1000 -4000..0", "start -1000 -2000"]
    for number in range(flights):
        x = 1100 * number
        heading, top, landing = ("south", 0, "-1100..0") if number % 2 else ("north", 2500, "2500..3600")
        lines.append(f"flight {x}..{x + 1000} 0..2500 {heading}")
        if number < flights - 1:
            lines.append(f"landing {x}..{x + 2100} {landing}")
            lines.append(f"obstacle {x + 990}..{x + 1110} {top - 60}..{top + 60}")
    return "\n".join(lines + [f"room {x}..{x + 4000} -4000..0", f"goal {x + 2000} -2000"])
