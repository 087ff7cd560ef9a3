#!/bin/sh
# Runs fonts.tests at the size that Chromium calls "Very large".
#
# A page test can't change the browser's settings, so this sets the font in a copy of the project.
set -eu
copy=$(mktemp -d)
trap 'rm -rf "$copy"' EXIT
mkdir "$copy/site"
cp package.stet "$copy"
cp -R site/index.html site/style.css site/public site/src "$copy/site"
cd "$copy"
echo 'html { font-size: 24px }' >> site/style.css
sed -i.bak 's/^const font_size = 16/const font_size = 24/' site/src/fonts.tests
stet test site/src/fonts.tests
