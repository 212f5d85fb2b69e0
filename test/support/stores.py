"""Makes the files of large stores, each as a path and a content."""


def forms(count):
    """Members' folders that all nearly match, since each has nine blank forms, and a backup."""
    for top in ("old", "backup"):
        for i in range(count // 2):
            member, form = divmod(i, 10)
            yield f"{top}/{member}/{form}", f"form {form}" if form else f"member {member}"


def letters(count):
    """Members' folders that all just miss matching, since each has four letters and its own file."""
    for i in range(count):
        member, letter = divmod(i, 5)
        yield f"old/{member}/{letter}", f"letter {letter}" if letter else f"member {member}"


def snapshots(count):
    """Daily copies of 200 files, of which one changes each day."""
    for i in range(count):
        day, name = divmod(i, 200)
        yield f"old/{day}/{name}", f"version {day + name}"


def deep(count):
    """Unique files, each at the end of its own chain of folders, as long as can be rescued."""
    chain = "/".join(["n" * 33] * 28)
    for i in range(count):
        yield f"old/{i}/{chain}/file", f"file {i}"
