{
  "repeats": {"paired": 1},
  "held_is_from": "before",
  "echo_within_ms": 3,
  "typing_modifiers": ["Shift", "AltGr"],
  "compose_lead_ms": 10,
  "compose_forwards": [
    "Space", "Period", "Comma", "Slash", "Semicolon", "Minus", "Equal", "Backslash",
    "LeftBracket", "RightBracket"
  ],
  "keys": {
    "9": "Escape", "10": "1", "11": "2", "12": "3", "13": "4", "14": "5", "15": "6", "16": "7",
    "17": "8", "18": "9", "19": "0", "20": "Minus", "21": "Equal", "22": "Backspace",
    "23": "Tab", "24": "Q", "25": "W", "26": "E", "27": "R", "28": "T", "29": "Y", "30": "U",
    "31": "I", "32": "O", "33": "P", "34": "LeftBracket", "35": "RightBracket", "36": "Enter",
    "37": "LeftCtrl", "38": "A", "39": "S", "40": "D", "41": "F", "42": "G", "43": "H",
    "44": "J", "45": "K", "46": "L", "47": "Semicolon", "48": "Quote", "49": "Backquote",
    "50": "LeftShift", "51": "Backslash", "52": "Z", "53": "X", "54": "C", "55": "V", "56": "B",
    "57": "N", "58": "M", "59": "Comma", "60": "Period", "61": "Slash", "62": "RightShift",
    "63": "PadMultiply", "64": "LeftAlt", "65": "Space", "66": "CapsLock", "67": "F1",
    "68": "F2", "69": "F3", "70": "F4", "71": "F5", "72": "F6", "73": "F7", "74": "F8",
    "75": "F9", "76": "F10", "77": "NumLock", "78": "ScrollLock", "95": "F11", "96": "F12",
    "104": "PadEnter", "105": "RightCtrl", "106": "PadDivide", "107": "PrintScreen",
    "108": "AltGr", "110": "Home", "111": "Up", "112": "PageUp", "113": "Left", "114": "Right",
    "115": "End", "116": "Down", "117": "PageDown", "118": "Insert", "119": "Delete",
    "133": "LeftMeta", "134": "RightMeta", "135": "Menu"
  },
  "layouts": {
    "us": {
      "A": {"none": "a", "Shift": "A", "CapsLock": "A", "CapsLock+Shift": "a"},
      "B": {"none": "b", "Shift": "B", "CapsLock": "B", "CapsLock+Shift": "b"},
      "C": {"none": "c", "Shift": "C", "CapsLock": "C", "CapsLock+Shift": "c"},
      "D": {"none": "d", "Shift": "D", "CapsLock": "D", "CapsLock+Shift": "d"},
      "E": {"none": "e", "Shift": "E", "CapsLock": "E", "CapsLock+Shift": "e"},
      "F": {"none": "f", "Shift": "F", "CapsLock": "F", "CapsLock+Shift": "f"},
      "G": {"none": "g", "Shift": "G", "CapsLock": "G", "CapsLock+Shift": "g"},
      "H": {"none": "h", "Shift": "H", "CapsLock": "H", "CapsLock+Shift": "h"},
      "I": {"none": "i", "Shift": "I", "CapsLock": "I", "CapsLock+Shift": "i"},
      "J": {"none": "j", "Shift": "J", "CapsLock": "J", "CapsLock+Shift": "j"},
      "K": {"none": "k", "Shift": "K", "CapsLock": "K", "CapsLock+Shift": "k"},
      "L": {"none": "l", "Shift": "L", "CapsLock": "L", "CapsLock+Shift": "l"},
      "M": {"none": "m", "Shift": "M", "CapsLock": "M", "CapsLock+Shift": "m"},
      "N": {"none": "n", "Shift": "N", "CapsLock": "N", "CapsLock+Shift": "n"},
      "O": {"none": "o", "Shift": "O", "CapsLock": "O", "CapsLock+Shift": "o"},
      "P": {"none": "p", "Shift": "P", "CapsLock": "P", "CapsLock+Shift": "p"},
      "Q": {"none": "q", "Shift": "Q", "CapsLock": "Q", "CapsLock+Shift": "q"},
      "R": {"none": "r", "Shift": "R", "CapsLock": "R", "CapsLock+Shift": "r"},
      "S": {"none": "s", "Shift": "S", "CapsLock": "S", "CapsLock+Shift": "s"},
      "T": {"none": "t", "Shift": "T", "CapsLock": "T", "CapsLock+Shift": "t"},
      "U": {"none": "u", "Shift": "U", "CapsLock": "U", "CapsLock+Shift": "u"},
      "V": {"none": "v", "Shift": "V", "CapsLock": "V", "CapsLock+Shift": "v"},
      "W": {"none": "w", "Shift": "W", "CapsLock": "W", "CapsLock+Shift": "w"},
      "X": {"none": "x", "Shift": "X", "CapsLock": "X", "CapsLock+Shift": "x"},
      "Y": {"none": "y", "Shift": "Y", "CapsLock": "Y", "CapsLock+Shift": "y"},
      "Z": {"none": "z", "Shift": "Z", "CapsLock": "Z", "CapsLock+Shift": "z"},
      "1": {"none": "1", "Shift": "!"},
      "2": {"none": "2", "Shift": "@"},
      "3": {"none": "3", "Shift": "#"},
      "4": {"none": "4", "Shift": "$"},
      "5": {"none": "5", "Shift": "%"},
      "6": {"none": "6", "Shift": "^"},
      "7": {"none": "7", "Shift": "&"},
      "8": {"none": "8", "Shift": "*"},
      "9": {"none": "9", "Shift": "("},
      "0": {"none": "0", "Shift": ")"},
      "Minus": {"none": "-", "Shift": "_"},
      "Equal": {"none": "=", "Shift": "+"},
      "LeftBracket": {"none": "[", "Shift": "{"},
      "RightBracket": {"none": "]", "Shift": "}"},
      "Backslash": {"none": "\\", "Shift": "|"},
      "Semicolon": {"none": ";", "Shift": ":"},
      "Quote": {"none": "'", "Shift": "\""},
      "Comma": {"none": ",", "Shift": "<"},
      "Period": {"none": ".", "Shift": ">"},
      "Slash": {"none": "/", "Shift": "?"},
      "Backquote": {"none": "`", "Shift": "~"},
      "Space": {"none": " "},
      "PadMultiply": {"none": "*"},
      "PadDivide": {"none": "/"}
    }
  }
}
