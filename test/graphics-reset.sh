#!/bin/sh
# A page test has no way to reset the graphics under a 2D canvas, so this drives Chromium itself.
exec node test/graphics/reset.mjs
