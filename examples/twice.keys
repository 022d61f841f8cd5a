system x11
# "Some letters come out twice." The L's are held down on purpose.
0 down 46 held=none
0 app text "l"
500 up 46 held=none
500 down 46 held=none
500 app text "l"
520 up 46 held=none
900 down 32 held=none
900 app text "o"
902 down 32 held=none
902 app text "o"
970 up 32 held=none
1500 down 48 held=none
1501 compose start
1560 up 48 held=none
1700 down 26 held=none
1700 app text "e"
1701 compose commit "é"
1701 app text "é"
1780 up 26 held=none
