#!/bin/sh
# Deals every kitchen as the page's JavaScript does, to show that a browser gets the same games
# as the tests, which run as native code. Run it from the project's top folder.
set -e
stet test --js site/src/rules/pinned.tests
