pattern Four on floor
tempo 124
swing 50
kick  X...x...X...x...
clap  ....x.......x...
hat   xo.oxo.oxo.oxo.o
open  ..x...x...x...x.

pattern Boom bap
tempo 92
swing 58
kick  X......x..X.....
snare ....X..o....X..o
hat   x.x.x.x.x.x.x.xo

pattern Bossa nova
tempo 76
swing 50
kick  X..xX..xX..xX..x
rim   x..x..x...x..x..
hat   xoxoxoxoxoxoxoxo

pattern Slow waltz
tempo 84
swing 66
kick  X...........
snare ....x...x..o
hat   x.x.x.x.x.x.

pattern Big finish
tempo 124
swing 50
kick  X.......X.....X.
snare xoxoXxXx........
tom   ........XxxoXx..
crash ..............X.
