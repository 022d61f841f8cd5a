system windows
# This recorder doesn't list the held modifiers, so nothing says whether Ctrl is still down.
0 down 0xA2
300 blur
4000 focus
5500 down 0x53
5501 app shortcut Ctrl+S
5580 up 0x53
