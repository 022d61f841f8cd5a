# Ctrl+O opens a file, and its dialog takes the focus. The test itself is Ctrl+S.
system windows
0 down 0xA2 held=Ctrl
100 down 0x4F held=Ctrl
101 app shortcut Ctrl+O
130 blur
4000 focus held=none
8000 down 0xA2 held=Ctrl
8100 down 0x53 held=Ctrl
8101 app shortcut Ctrl+S
8150 up 0x53 held=Ctrl
8200 up 0xA2 held=none
