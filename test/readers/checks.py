"""What every reader needs to run its tool and to compare the answer."""
import subprocess


def run(folder, name, source, *command):
    """Writes a source file, runs a command on it, and returns what that prints."""
    (folder / name).write_text(source, encoding="utf-8")
    return subprocess.run([*command, name], cwd=folder, stdout=subprocess.PIPE, check=True).stdout.decode()


def expect(found, wanted, case):
    assert found == wanted, f"\n{case['comment']}\n found {found!r}\nwanted {wanted!r}"
