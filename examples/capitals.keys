system macos
# "I clicked on another window with Shift down. Back in the app, hi came out as HI."
0 layout us
0 capslock off
1000 down 56 held=Shift
1200 blur
4000 focus held=none
4000 capslock off
5000 down 4 held=none
5001 app text "H"
5070 up 4 held=none
5200 down 34 held=none
5201 app text "I"
5270 up 34 held=none
5400 down 49 held=none
5401 app text " "
5470 up 49 held=none
