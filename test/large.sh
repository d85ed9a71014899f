#!/bin/sh
# Runs the built program on a variable for every word of memory, and for an hour of ticks.
set -eu

awk 'BEGIN { for (at = 0; at < 65536; at += 4) print "v" at, at, "u32", 50 }' > everything

# These 16,384 words fit in a period of the widest port, so nothing may be missed.
"$PROGRAM" plot everything --words 1000 --for 1s --width 8 --height 1 > out
test "$(grep -cE '^v[0-9]+ +50 +50 +50 +0 +0$' out)" = 16384

# The default port can't keep up, but every variable gets a turn.
"$PROGRAM" plot everything --for 5s --width 8 --height 1 > out
test "$(grep -cE '^v[0-9]+ +50 +[0-9.]+ +[1-9][0-9]* ' out)" = 16384

echo 'uptime 0x4004 u64 100 0x4000' | "$PROGRAM" plot - --for 1h > out
grep -q '^uptime = 35999[0-9]\{8\} ' out
grep -qE '^uptime +100 +100 +360000 +0 +[1-9]' out

# Beside two variables that are read in every tick, the rest of memory is read in short bursts.
printf 'a 0x2004 i16 1000\nb 0x1034 f32 1000\n' > fast
sed 's/ 50$/ 0.1/' everything | cat fast - | "$PROGRAM" plot - --for 1m --width 8 --height 1 > out
test "$(grep -cE '^(a|b|v[0-9]+) +[0-9.]+ +[0-9.]+ +[0-9]+ +0 +0$' out)" = 16386

# All six angles miss nothing beside them either, in a minute of updates.
awk 'BEGIN { for (at = 4100; at < 4148; at += 8) print "v" at, at, "f64", 10, 4096 }' > angles
for seed in 1 2 3 4 5; do
  cat fast angles | "$PROGRAM" plot - --for 1m --seed "$seed" > out
  test "$(grep -cE '^(a|b|v[0-9]+) +[0-9]+ +[0-9]+ +[0-9]+ +0 +[0-9]+$' out)" = 8
done

# On a port that the fast variables fill, `plan` names all the others, here with CR line ends.
sed "s/$/ 4096/" everything | cat fast - | tr '\n' '\r' | "$PROGRAM" plan - --words 6 > out
test "$(tail -n 1 out | grep '^Too long' | tr ' ' '\n' | grep -cE '^v[0-9]+$')" = 16384

# A trigger gives a value for every word of memory, though its condition has flickered until then.
echo 'current 0x2004 i16 1000' | cat - everything > triggered
"$PROGRAM" plot triggered --words 1000 --trigger 'current>100' --hold 200 --width 8 --height 1 > out
test "$(grep -cE '^v[0-9]+ = [0-9]+ at [0-9.]+m?s$' out)" = 16384

# With the longest hold, it's still counting after an hour.
code=0
echo 'uptime 0x4004 u64 100 0x4000' |
  "$PROGRAM" plot - --for 1h --trigger 'uptime>0' --hold 9223372036854775807 > out || code=$?
test "$code" = 1
grep -qF "No trigger. Samples of uptime: 359999 met it, 1 didn't, 0 missed." out

# The finest grid notches every character of the widest chart, and every chart of the longest list.
echo 'step 0x4010 u8 100' | "$PROGRAM" plot - --for 1h --width 10000 --grid 1ms > out
test "$(grep '^└' out | grep -o '┴' | wc -l)" -eq 10000
"$PROGRAM" plot everything --words 1000 --for 1s --window 87600h --width 2 --grid 1ms > out
test "$(grep -cF '└┴·┘' out)" = 16384

# With nothing else to warn of, `plan` rehearses 10 s of every word of memory.
"$PROGRAM" plan everything --words 1000 > out
tail -n 1 out | grep -q 'words a second.$'

# Two slow variables are read apart for the sake of the fast ones, however many others there are.
cat > tight << END
parts 0x400c u32 1000
step  0x4010 u8  1000
c2    0x2008 i16 1000
c5    0x200e i16 1000
c1    0x2006 i16 400
s2    0x103c f32 400
s5    0x1048 f32 400
END
sed 's/ 50$/ 0.001/' everything | cat tight - | "$PROGRAM" plot - --for 1m --width 8 > out
test "$(grep -cE '^(parts|step|c2|c5) +1000 +1000 +60000 +0 +0$' out)" = 4

# Here a wide value begins at every word, and its counter never moves. The tasks change 35 words in
# four blocks, so 39 values have one of them.
awk 'BEGIN { for (at = 0; at < 65532; at += 4) print "v" at, at, "u64", 10, 0 }' > unguarded
"$PROGRAM" plot unguarded --words 1000 --for 4s --width 8 --height 1 > out
test "$(tail -n 1 out | grep '^Changed while' | tr ' ' '\n' | grep -cE '^v[0-9]+$')" = 39
