#!/usr/bin/env python3
"""However --out is spelled, a pack saves a whole file or leaves the old one as it was.

Each place is named in many ways, and packed to with and without room for the file.
"""
import os
import pathlib
import resource
import subprocess
import tempfile

HERE = os.getcwd()
OLD = b"the old file"


def pack(out, cwd=HERE, is_full=False):
    """Packs with old.pack open as standard input, and its folder as the descriptor `folder`."""
    def fill_disk():
        resource.setrlimit(resource.RLIMIT_FSIZE, (100, 100))

    with open("old.pack", "r+b") as old:
        # Python ignores SIGXFSZ, and so the program's write fails as on a full disk.
        return subprocess.run(
            [os.environ["PROGRAM"], "pack", f"{HERE}/times.csv", "-o", out], cwd=cwd, stdin=old,
            pass_fds=[folder], capture_output=True, restore_signals=False, timeout=60,
            preexec_fn=fill_disk if is_full else None)


def link_to(target):
    link = tempfile.mkdtemp(dir=HERE) + "/link"
    os.symlink(target, link)
    return link


def spellings(path):
    """Ways to name an absolute path. Each has a working folder, and says if it hides the top."""
    parent, name = os.path.split(path)
    top = path.split("/")[1]
    for out in [
        path, "/" + path, "/." + path, path.replace("/", "//"), f"{parent}/./{name}",
        f"/{top}/..{path}", f"/dev/..{path}", link_to(path), link_to(link_to(path)),
    ]:
        yield out, HERE, False
    yield os.path.relpath(path), HERE, True
    yield path[1:], "/", True
    yield link_to(f"/{top}") + path[1 + len(top):], HERE, True


def check(path, holder, is_refused):
    """`holder` is the file that `path` leads to."""
    for out, cwd, hides_top in spellings(path):
        for is_full in [True, False]:
            holder.write_bytes(OLD)
            run = pack(out, cwd, is_full)
            seen = (out, cwd, is_full, run.returncode, run.stderr)
            assert holder.read_bytes() == (new if run.returncode == 0 else OLD), ("damaged", seen)
            if path == through_folder and hides_top:
                # Neither this name nor its file is in /dev, so it's the save that refuses it.
                assert run.returncode == 3 and b"access is denied" in run.stderr, seen
            elif is_refused:
                assert run.returncode == 2 and b"--out" in run.stderr and not run.stdout, seen
            else:
                assert run.returncode == (3 if is_full else 0), seen


quarters = [f"{q // 4:02}:{q % 4 * 15:02}" for q in range(96)]
pathlib.Path("times.csv").write_text(f"street,{','.join(quarters)}\nModa{',600' * 96}\n")
old_pack = pathlib.Path("old.pack")
old_pack.write_bytes(OLD)
folder = os.open(".", os.O_RDONLY)
through_folder = f"/dev/fd/{folder}/old.pack"
assert pack("new.pack").returncode == 0
new = pathlib.Path("new.pack").read_bytes()

for path in ["/dev/fd/0", "/dev/stdin", through_folder, "/dev/stderr", "/dev/full"]:
    check(path, old_pack, is_refused=True)

check(f"{HERE}/old.pack", old_pack, is_refused=False)
with tempfile.TemporaryDirectory(dir="/dev/shm") as memory:
    check(f"{memory}/old.pack", pathlib.Path(memory, "old.pack"), is_refused=False)

    # A link there is followed like any other.
    os.symlink(f"{HERE}/old.pack", f"{memory}/to-file")
    check(f"{memory}/to-file", old_pack, is_refused=False)
    os.symlink("/dev/fd/0", f"{memory}/to-descriptor")
    check(f"{memory}/to-descriptor", old_pack, is_refused=True)

# Run as root, a pack that wasn't refused could make this file.
stray = pathlib.Path(f"/dev/streetpack-test-{os.getpid()}")
try:
    for path in [str(stray), f"/dev/shm/../{stray.name}", "/dev"]:
        for out, cwd, _ in spellings(path):
            run = pack(out, cwd)
            assert run.returncode == 2 and b"--out" in run.stderr and not run.stdout, (out, run)
finally:
    if stray.exists():
        stray.unlink()

for out in ["/dev/null", "//dev/./null", link_to("/dev/null")]:
    assert pack(out).returncode == 0, out
