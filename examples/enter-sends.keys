system macos
# "I pressed Enter to accept the word, and my half-written message was sent."
0 down 40 held=none
2 compose start
2 compose update "k"
70 up 40 held=none
160 down 0 held=none
162 compose update "か"
230 up 0 held=none
900 compose commit "か"
900 app text "か"
901 down 36 held=none
902 app shortcut Enter
980 up 36 held=none
# This time I meant it.
2500 down 36 held=none
2501 app shortcut Enter
2580 up 36 held=none
