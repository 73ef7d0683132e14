#!/usr/bin/env python3
"""Checks that the same built files work at the top of a host and in a folder, with nothing else on
the host. A page test always has the site at the top."""
import os, shutil, sys, tempfile

sys.dont_write_bytecode = True
from chromium import expect, new_tab, serve

# The page's picture and the tab's icon, and whether each can be drawn.
READ_ICONS = """Promise.all([document.querySelector('img').src, document.querySelector('[rel=icon]').href]
  .map(src => Object.assign(new Image(), {src}).decode().then(() => [src, true], () => [src, false])))"""


def expect_buses(tab, count):
    tab.wait_for(f"document.querySelector('.fleet b')?.innerText == '{count}'")


def check_site(host, folder, page=""):
    address = host + folder + page
    with new_tab() as tab:
        tab.visit(address)
        expect_buses(tab, 3)
        expect(tab.evaluate(READ_ICONS), [[f"{host}{folder}icon.svg", True]] * 2, f"The icons at {address}")

        tab.evaluate("document.querySelector('[aria-label=\"Route 1 via Clinic\"]').click()")
        expect_buses(tab, 4)
        tab.reload()
        expect_buses(tab, 4)

        tab.evaluate("var copied; navigator.clipboard.writeText = async text => { copied = text }")
        tab.press("Copy link")
        tab.wait_for("copied != null")
        link = tab.evaluate("copied")
        expect(link.partition("#")[0], address, "The copied link's address")

    with new_tab() as friend:
        friend.visit(link)
        expect_buses(friend, 4)

        # The page takes the plan out of the address, and has to leave the rest.
        friend.wait_for("location.hash == ''")
        expect(friend.evaluate("location.href").rstrip("#"), address, "The address after opening a link")
        friend.reload()
        expect_buses(friend, 4)


def main():
    for folder, page in [("", ""), ("town/buses/", ""), ("our%20buses/", "index.html?from=home")]:
        with tempfile.TemporaryDirectory() as top:
            shutil.copytree(os.environ["SITE"], f"{top}/{folder.replace('%20', ' ')}", dirs_exist_ok=True)
            check_site(serve(top), folder, page)


main()
