#!/usr/bin/env python3
"""Checks that Copy link says so if the browser refuses. A page test's browser always agrees."""
import os, sys

sys.dont_write_bytecode = True
from chromium import expect, new_tab, serve

READ_MESSAGES = "[...document.querySelectorAll('.toast > span')].map(it => it.textContent)"


def main():
    with new_tab() as tab:
        tab.visit(serve(os.environ["SITE"]))
        tab.evaluate("navigator.clipboard.writeText = async () => { throw new DOMException('', 'NotAllowedError') }")
        tab.press("Copy link")
        tab.wait_for(f"{READ_MESSAGES}.length > 0")
        expect(tab.evaluate(READ_MESSAGES), ["This browser wouldn’t copy the link."], "The messages")


main()
