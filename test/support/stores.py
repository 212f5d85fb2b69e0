"""Makes the files of large stores, each as a path and a content."""
import random


def members(count):
    """Members' folders that all nearly match, since each has nine blank forms, and a backup."""
    for top in ("old", "backup"):
        for i in range(count // 2):
            member, form = divmod(i, 10)
            yield f"{top}/{member}/{form}", f"form {form}" if form else f"member {member}"


def letters(count):
    """Members' folders that all just miss matching, since each has four letters and its own file."""
    for i in range(count):
        member, letter = divmod(i, 5)
        yield f"old/{member}/{letter}", f"letter {letter}" if letter else f"member {member}"


def deep(count):
    """Unique files, each at the end of its own chain of folders, as long as can be rescued."""
    chain = "/".join(["n" * 33] * 28)
    for i in range(count):
        yield f"old/{i}/{chain}/file", f"file {i}"


# The next three return folders, each as the numbers of the forms that it has.


def selections(folders, size, stock):
    """Folders that each have a random selection of the same stock of forms."""
    rng = random.Random(1)
    return [rng.sample(range(stock), size) for _ in range(folders)]


def daily_copies(folders, size):
    """Copies of one folder, in which one form changes each day."""
    return [range(day, day + size) for day in range(folders)]


def tied_copies(folders, size):
    """Folders that have the same forms but for one of their own, so that every pair ties."""
    return [[*range(size - 1), 1000 + i] for i in range(folders)]


def form_files(prefix, folders, depth):
    """The files of such folders, which have their forms this many levels down."""
    return [
        (f"{prefix}{i}/{'sub/' * depth}{form}", f"form {form}") for i, forms in enumerate(folders) for form in forms
    ]
