#!/usr/bin/env python3
"""Opens a data folder that the last build without languages wrote.

It has one notice, `evac`, whose ceiling for the public is at its text, and one history entry. The
archive leaves out the files that only reserve room on the disk.
"""
import os
import sys
import tarfile

sys.dont_write_bytecode = True
from helpers.server import STAFF, as_staff, call, release, running

MAP, TEXT = b"The map. " * 1200, b"Leave by the north road."
MAP_TAG = '"1-0664a1f1282078b9666e8b8bd71c196f"'


def check_old_notice():
    reply, contents = call("GET", "/notices/evac?lang=es", headers={"accept-language": "en"})
    assert contents == TEXT and "content-language" not in reply.headers
    assert as_staff("GET", "/notices")["notices"][0]["languages"] == []

    [version] = as_staff("GET", "/notices/evac/versions")["versions"]
    assert version["language"] is None and version["missing_languages"] == []
    assert [each["language"] for each in version["editions"]] == [None, None]
    path = "/notices/evac/versions/1/editions/text-es"
    assert call("PUT", path, b"Salga", STAFF, {"content-language": "es"})[0].status == 409


def check_resume_and_history():
    reply, rest = call("GET", "/notices/evac", headers={"range": "bytes=9000-", "if-range": MAP_TAG})
    assert rest == MAP[9000:] and "content-language" not in reply.headers
    entry = as_staff("GET", "/history")["entries"][-1]
    assert (entry["event"], entry["offered"], entry["language"]) == ("reduced", "text", None)


def check_new_version():
    headers = call("HEAD", "/notices/evac")[0].headers
    assert (headers["content-language"], headers["notice-edition"]) == ("en", "text")


def main():
    with tarfile.open(os.path.join(os.path.dirname(__file__), "fixtures/before-languages.tar.gz")) as old:
        old.extractall()

    with running():
        check_old_notice()
        check_resume_and_history()
        release("evac", {"map": MAP, "text": TEXT}, language="en")
        check_new_version()

    with running():
        check_new_version()
        check_resume_and_history()


main()
