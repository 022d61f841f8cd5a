system windows
# "I switched to my mail and back, typed a word, and menus opened."
0 down 0x48 held=none
1 app text "h"
80 up 0x48 held=none
1000 down 0xA4 held=Alt
1120 blur
5200 focus held=none
6400 down 0x46 held=none
6401 app shortcut Alt+F
6480 up 0x46 held=none
6600 down 0x45 held=none
6601 app shortcut Alt+E
6670 up 0x45 held=none
8000 down 0xA4 held=Alt
8090 up 0xA4 held=none
