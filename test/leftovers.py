#!/usr/bin/env python3
"""No press or drag carries over to another pebble or race.

This is a script since each step of a page test brings a frame, which would use the press up.
"""
from chromium import STEPPED_FRAMES, browser_and_site


def steps(count):
    browser.run_async(tab, f"for (let i = 0; i < {count}; i++) await step()")


def take_down():
    browser.click(tab, "Shelf")
    browser.click(tab, "Stone no. 42")


with browser_and_site() as (browser, site):
    tab = browser.open(f"{site}/?stone=42", STEPPED_FRAMES)
    browser.click(tab, "Start the tumbler")
    browser.run_async(tab, "while (!document.querySelector('.results')) await step()")
    browser.resize(tab, 480, 320)
    first_eye = browser.texts(tab, ".eye-caption")
    browser.click(tab, "Next eye")
    take_down()
    steps(4)
    assert browser.texts(tab, ".eye-caption") == first_eye != [""], browser.texts(tab, ".eye-caption")
