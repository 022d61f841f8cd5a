{
  "repeats": "flagged",
  "releases_hidden_by": ["Meta"],
  "typing_modifiers": ["Shift", "Alt"],
  "compose_lead_ms": 10,
  "compose_tail_ms": 5,
  "compose_forwards": [
    "Space", "Period", "Comma", "Slash", "Semicolon", "Minus", "Equal", "Backslash",
    "LeftBracket", "RightBracket"
  ],
  "keys": {
    "0": "A", "1": "S", "2": "D", "3": "F", "4": "H", "5": "G", "6": "Z", "7": "X", "8": "C",
    "9": "V", "11": "B", "12": "Q", "13": "W", "14": "E", "15": "R", "16": "Y", "17": "T",
    "18": "1", "19": "2", "20": "3", "21": "4", "22": "6", "23": "5", "24": "Equal", "25": "9",
    "26": "7", "27": "Minus", "28": "8", "29": "0", "30": "RightBracket", "31": "O", "32": "U",
    "33": "LeftBracket", "34": "I", "35": "P", "36": "Enter", "37": "L", "38": "J",
    "39": "Quote", "40": "K", "41": "Semicolon", "42": "Backslash", "43": "Comma",
    "44": "Slash", "45": "N", "46": "M", "47": "Period", "48": "Tab", "49": "Space",
    "50": "Backquote", "51": "Backspace", "53": "Escape", "54": "RightMeta", "55": "LeftMeta",
    "56": "LeftShift", "57": "CapsLock", "58": "LeftAlt", "59": "LeftCtrl", "60": "RightShift",
    "61": "RightAlt", "62": "RightCtrl", "63": "Fn", "96": "F5", "97": "F6", "98": "F7",
    "99": "F3", "100": "F8", "101": "F9", "103": "F11", "109": "F10", "111": "F12",
    "115": "Home", "116": "PageUp", "117": "Delete", "118": "F4", "119": "End", "120": "F2",
    "121": "PageDown", "122": "F1", "123": "Left", "124": "Right", "125": "Down", "126": "Up"
  }
}
