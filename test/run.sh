#!/bin/sh
# Talks to the built program, $PROGRAM. It runs in an empty folder.
set -eu

echo '2020-05-01 rain, low swallows' | "$PROGRAM" --notes > out
echo diary | "$PROGRAM" --notes > out
grep -qx '2020-05-01: rain, low swallows' out

# Ten years of the orchard's diary, brought in as notes, lead her to the same sayings.
for year in 1 2 3 4 5 6 7 8 9 10; do echo 'stay 366'; done | "$PROGRAM" --seed 2 > out
echo 'diary 9999' | "$PROGRAM" | grep '^19' > diary.txt
"$PROGRAM" --notes --book copied.json < diary.txt > out
echo sayings | "$PROGRAM" | sed -n '/^No\. /,$p' > lived
echo sayings | "$PROGRAM" --notes --book copied.json | sed -n '/^No\. /,$p' > copied
grep -q 'though' lived
diff lived copied
