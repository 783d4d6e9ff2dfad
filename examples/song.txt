pattern Count-in
tempo 90
swing 50
kick  X...x...X...x...
rim   xxxxxxxxxxxxxxxx

pattern Intro
tempo 93
swing 54
kick  X......x..X.....
snare .X.X.X.X.X.X.X.X

pattern Verse 1
tempo 96
swing 58
kick  X..xX..x
hat   xoxoxoxo

pattern Fill A
tempo 99
swing 62
kick  X.X.
tom   Xxo.

pattern Chorus 1
tempo 102
swing 50
kick  X...........
clap  ..x...x...x.

pattern Verse 2
tempo 105
swing 54
kick  X..x
open  .x.x

pattern Fill B
tempo 108
swing 58
kick  X...x...X...x...
crash X...X...X...X...

pattern Chorus 2
tempo 111
swing 62
kick  X......x..X.....
rim   xxxxxxxxxxxxxxxx

pattern Half time
tempo 114
swing 50
kick  X..xX..x
snare .X.X.X.X

pattern Bridge
tempo 117
swing 54
kick  X.X.
hat   xoxo

pattern Break
tempo 120
swing 58
kick  X...........
tom   Xxo.Xxo.Xxo.

pattern Build
tempo 123
swing 62
kick  X..x
clap  ..x.

pattern Drop
tempo 126
swing 50
kick  X...x...X...x...
open  .x.x.x.x.x.x.x.x

pattern Solo
tempo 129
swing 54
kick  X......x..X.....
crash X...X...X...X...

pattern Fill C
tempo 132
swing 58
kick  X..xX..x
rim   xxxxxxxx

pattern Chorus 3
tempo 135
swing 62
kick  X.X.
snare .X.X

pattern Outro
tempo 138
swing 50
kick  X...........
hat   xoxoxoxoxoxo

pattern Last hit
tempo 141
swing 54
kick  X..x
tom   Xxo.
