{
  "repeats": {"paired": 1},
  "held_is_from": "before",
  "echo_within_ms": 3,
  "typing_modifiers": ["Shift", "AltGr"],
  "compose_lead_ms": 10,
  "compose_forwards": [
    "Space", "Period", "Comma", "Slash", "Semicolon", "Minus", "Equal", "Backslash",
    "LeftBracket", "RightBracket"
  ],
  "keys": {
    "9": "Escape", "10": "1", "11": "2", "12": "3", "13": "4", "14": "5", "15": "6", "16": "7",
    "17": "8", "18": "9", "19": "0", "20": "Minus", "21": "Equal", "22": "Backspace",
    "23": "Tab", "24": "Q", "25": "W", "26": "E", "27": "R", "28": "T", "29": "Y", "30": "U",
    "31": "I", "32": "O", "33": "P", "34": "LeftBracket", "35": "RightBracket", "36": "Enter",
    "37": "LeftCtrl", "38": "A", "39": "S", "40": "D", "41": "F", "42": "G", "43": "H",
    "44": "J", "45": "K", "46": "L", "47": "Semicolon", "48": "Quote", "49": "Backquote",
    "50": "LeftShift", "51": "Backslash", "52": "Z", "53": "X", "54": "C", "55": "V", "56": "B",
    "57": "N", "58": "M", "59": "Comma", "60": "Period", "61": "Slash", "62": "RightShift",
    "63": "PadMultiply", "64": "LeftAlt", "65": "Space", "66": "CapsLock", "67": "F1",
    "68": "F2", "69": "F3", "70": "F4", "71": "F5", "72": "F6", "73": "F7", "74": "F8",
    "75": "F9", "76": "F10", "77": "NumLock", "78": "ScrollLock", "95": "F11", "96": "F12",
    "104": "PadEnter", "105": "RightCtrl", "106": "PadDivide", "107": "PrintScreen",
    "108": "AltGr", "110": "Home", "111": "Up", "112": "PageUp", "113": "Left", "114": "Right",
    "115": "End", "116": "Down", "117": "PageDown", "118": "Insert", "119": "Delete",
    "133": "LeftMeta", "134": "RightMeta", "135": "Menu"
  }
}
