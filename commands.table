# A table to start from. Add your own commands, and check these against how your job uses them.
# The first row that matches a process applies, so put those with arguments first.
command        order              encoding            timezone

# These sort, or need sorted input.
sort -m        depends,produces   preserves           preserves
sort --merge   depends,produces   preserves           preserves
sort -c        depends            -                   -
sort -C        depends            -                   -
sort --check   depends            -                   -
sort           produces           preserves           preserves
join           depends,preserves  preserves           preserves
comm           depends,preserves  preserves           preserves

# These pass lines on.
cat            preserves          preserves           preserves
tee            preserves          preserves           preserves
head           preserves          preserves           preserves
tail           preserves          preserves           preserves
uniq           preserves          preserves           preserves
cut            preserves          preserves           preserves
grep           preserves          depends,preserves   preserves
shuf           -                  preserves           preserves

# These copy, move, remove or make files.
cp             preserves          preserves           preserves
mv             preserves          preserves           preserves
rm             -                  -                   -
mkdir          -                  -                   -

# These write names and times.
ls                       produces   produces          produces
date -u -f               preserves  produces          depends,produces,utc
date -u --file           preserves  produces          depends,produces,utc
date --utc -f            preserves  produces          depends,produces,utc
date --utc --file        preserves  produces          depends,produces,utc
date --universal -f      preserves  produces          depends,produces,utc
date --universal --file  preserves  produces          depends,produces,utc
date -f                  preserves  produces          depends,produces
date --file              preserves  produces          depends,produces
date -u                  -          produces          produces,utc
date --utc               -          produces          produces,utc
date --universal         -          produces          produces,utc
date                     -          produces          produces

# These only count or wait. The encoding says what a character, a word and a column are.
wc -m                 -           depends             -
wc --chars            -           depends             -
wc -w                 -           depends             -
wc --words            -           depends             -
wc -L                 -           depends             -
wc --max-line-length  -           depends             -
wc -l                 -           -                   -
wc --lines            -           -                   -
sleep                 -           -                   -

# Nobody can see whether a shell passes its standard input on, or only starts other steps. If you
# know what a script does, give it a row of its own, above these.
sh             relays             relays              relays
bash           relays             relays              relays
dash           relays             relays              relays
ksh            relays             relays              relays
