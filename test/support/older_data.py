"""Data that earlier builds wrote. The zip files are numbered from the oldest format."""
import os
import zipfile
from pathlib import Path


def unpack(name, into="."):
    os.umask(0o077)
    zipfile.ZipFile(Path(__file__).parent / f"{name}.zip").extractall(into)


def as_it_was(file_name):
    """A page or a download from the zip file, as the earlier build gave it."""
    return Path(file_name).read_bytes().decode()
