"""A machine that's at every limit: all six axes, the longest travel and names, and the most frames."""
import os

PENDING = int(os.environ.get("PENDING", 52))  # proposals, up to QUOTA
QUOTA = 1_000  # of frames on a machine, and of a technician's pending proposals
MOST = 1_000_000_000
AXES = "xyzuvw"
LONGEST_REASON = "🔧" * 500
LIMITS = {f"{axis}_min": -MOST for axis in AXES} | {f"{axis}_max": MOST for axis in AXES}
FRAME_NAMES = [f"{i:03}".rjust(60, "🗜") for i in range(QUOTA)]


def add_largest_machine(admin, technician):
    """Returns its path, and the paths of its frames."""
    machine = admin.post("/machines", {"name": "🏭" * 60, **LIMITS})
    return machine, [technician.post(f"{machine}/frames", {"name": name}) for name in FRAME_NAMES]
