{
  "repeats": "flagged",
  "releases_hidden_by": ["Meta"],
  "typing_modifiers": ["Shift", "Alt"],
  "compose_lead_ms": 10,
  "compose_tail_ms": 5,
  "compose_forwards": [
    "Space", "Period", "Comma", "Slash", "Semicolon", "Minus", "Equal", "Backslash",
    "LeftBracket", "RightBracket"
  ],
  "keys": {
    "0": "A", "1": "S", "2": "D", "3": "F", "4": "H", "5": "G", "6": "Z", "7": "X", "8": "C",
    "9": "V", "11": "B", "12": "Q", "13": "W", "14": "E", "15": "R", "16": "Y", "17": "T",
    "18": "1", "19": "2", "20": "3", "21": "4", "22": "6", "23": "5", "24": "Equal", "25": "9",
    "26": "7", "27": "Minus", "28": "8", "29": "0", "30": "RightBracket", "31": "O", "32": "U",
    "33": "LeftBracket", "34": "I", "35": "P", "36": "Enter", "37": "L", "38": "J",
    "39": "Quote", "40": "K", "41": "Semicolon", "42": "Backslash", "43": "Comma",
    "44": "Slash", "45": "N", "46": "M", "47": "Period", "48": "Tab", "49": "Space",
    "50": "Backquote", "51": "Backspace", "53": "Escape", "54": "RightMeta", "55": "LeftMeta",
    "56": "LeftShift", "57": "CapsLock", "58": "LeftAlt", "59": "LeftCtrl", "60": "RightShift",
    "61": "RightAlt", "62": "RightCtrl", "63": "Fn", "96": "F5", "97": "F6", "98": "F7",
    "99": "F3", "100": "F8", "101": "F9", "103": "F11", "109": "F10", "111": "F12",
    "115": "Home", "116": "PageUp", "117": "Delete", "118": "F4", "119": "End", "120": "F2",
    "121": "PageDown", "122": "F1", "123": "Left", "124": "Right", "125": "Down", "126": "Up"
  },
  "layouts": {
    "us": {
      "A": {"none": "a", "Shift": "A", "CapsLock": "A", "Alt": "å", "Alt+Shift": "Å", "Alt+CapsLock": "Å"},
      "B": {"none": "b", "Shift": "B", "CapsLock": "B", "Alt": "∫", "Alt+Shift": "ı", "Alt+CapsLock": "ı"},
      "C": {"none": "c", "Shift": "C", "CapsLock": "C", "Alt": "ç", "Alt+Shift": "Ç", "Alt+CapsLock": "Ç"},
      "D": {"none": "d", "Shift": "D", "CapsLock": "D", "Alt": "∂", "Alt+Shift": "Î", "Alt+CapsLock": "Î"},
      "E": {"none": "e", "Shift": "E", "CapsLock": "E", "Alt": "", "Alt+Shift": "´", "Alt+CapsLock": "´"},
      "F": {"none": "f", "Shift": "F", "CapsLock": "F", "Alt": "ƒ", "Alt+Shift": "Ï", "Alt+CapsLock": "Ï"},
      "G": {"none": "g", "Shift": "G", "CapsLock": "G", "Alt": "©", "Alt+Shift": "˝"},
      "H": {"none": "h", "Shift": "H", "CapsLock": "H", "Alt": "˙", "Alt+Shift": "Ó", "Alt+CapsLock": "Ó"},
      "I": {"none": "i", "Shift": "I", "CapsLock": "I", "Alt": "", "Alt+Shift": "ˆ", "Alt+CapsLock": "ˆ"},
      "J": {"none": "j", "Shift": "J", "CapsLock": "J", "Alt": "∆", "Alt+Shift": "Ô", "Alt+CapsLock": "Ô"},
      "K": {"none": "k", "Shift": "K", "CapsLock": "K", "Alt": "˚", "Alt+Shift": "\uf8ff"},
      "L": {"none": "l", "Shift": "L", "CapsLock": "L", "Alt": "¬", "Alt+Shift": "Ò", "Alt+CapsLock": "Ò"},
      "M": {"none": "m", "Shift": "M", "CapsLock": "M", "Alt": "µ", "Alt+Shift": "Â", "Alt+CapsLock": "Â"},
      "N": {"none": "n", "Shift": "N", "CapsLock": "N", "Alt": "", "Alt+Shift": "˜", "Alt+CapsLock": "˜"},
      "O": {"none": "o", "Shift": "O", "CapsLock": "O", "Alt": "ø", "Alt+Shift": "Ø", "Alt+CapsLock": "Ø"},
      "P": {"none": "p", "Shift": "P", "CapsLock": "P", "Alt": "π", "Alt+Shift": "∏", "Alt+CapsLock": "∏"},
      "Q": {"none": "q", "Shift": "Q", "CapsLock": "Q", "Alt": "œ", "Alt+Shift": "Œ", "Alt+CapsLock": "Œ"},
      "R": {"none": "r", "Shift": "R", "CapsLock": "R", "Alt": "®", "Alt+Shift": "‰"},
      "S": {"none": "s", "Shift": "S", "CapsLock": "S", "Alt": "ß", "Alt+Shift": "Í", "Alt+CapsLock": "Í"},
      "T": {"none": "t", "Shift": "T", "CapsLock": "T", "Alt": "†", "Alt+Shift": "ˇ"},
      "U": {"none": "u", "Shift": "U", "CapsLock": "U", "Alt": "", "Alt+Shift": "¨", "Alt+CapsLock": "¨"},
      "V": {"none": "v", "Shift": "V", "CapsLock": "V", "Alt": "√", "Alt+Shift": "◊"},
      "W": {"none": "w", "Shift": "W", "CapsLock": "W", "Alt": "∑", "Alt+Shift": "„"},
      "X": {"none": "x", "Shift": "X", "CapsLock": "X", "Alt": "≈", "Alt+Shift": "˛"},
      "Y": {"none": "y", "Shift": "Y", "CapsLock": "Y", "Alt": "¥", "Alt+Shift": "Á", "Alt+CapsLock": "Á"},
      "Z": {"none": "z", "Shift": "Z", "CapsLock": "Z", "Alt": "Ω", "Alt+Shift": "¸"},
      "1": {"none": "1", "Shift": "!", "Alt": "¡", "Alt+Shift": "⁄"},
      "2": {"none": "2", "Shift": "@", "Alt": "™", "Alt+Shift": "€"},
      "3": {"none": "3", "Shift": "#", "Alt": "£", "Alt+Shift": "‹"},
      "4": {"none": "4", "Shift": "$", "Alt": "¢", "Alt+Shift": "›"},
      "5": {"none": "5", "Shift": "%", "Alt": "∞", "Alt+Shift": "ﬁ"},
      "6": {"none": "6", "Shift": "^", "Alt": "§", "Alt+Shift": "ﬂ"},
      "7": {"none": "7", "Shift": "&", "Alt": "¶", "Alt+Shift": "‡"},
      "8": {"none": "8", "Shift": "*", "Alt": "•", "Alt+Shift": "°"},
      "9": {"none": "9", "Shift": "(", "Alt": "ª", "Alt+Shift": "·"},
      "0": {"none": "0", "Shift": ")", "Alt": "º", "Alt+Shift": "‚"},
      "Minus": {"none": "-", "Shift": "_", "Alt": "–", "Alt+Shift": "—"},
      "Equal": {"none": "=", "Shift": "+", "Alt": "≠", "Alt+Shift": "±"},
      "LeftBracket": {"none": "[", "Shift": "{", "Alt": "“", "Alt+Shift": "”"},
      "RightBracket": {"none": "]", "Shift": "}", "Alt": "‘", "Alt+Shift": "’"},
      "Backslash": {"none": "\\", "Shift": "|", "Alt": "«", "Alt+Shift": "»"},
      "Semicolon": {"none": ";", "Shift": ":", "Alt": "…", "Alt+Shift": "Ú"},
      "Quote": {"none": "'", "Shift": "\"", "Alt": "æ", "Alt+Shift": "Æ", "Alt+CapsLock": "Æ"},
      "Comma": {"none": ",", "Shift": "<", "Alt": "≤", "Alt+Shift": "¯"},
      "Period": {"none": ".", "Shift": ">", "Alt": "≥", "Alt+Shift": "˘"},
      "Slash": {"none": "/", "Shift": "?", "Alt": "÷", "Alt+Shift": "¿"},
      "Backquote": {"none": "`", "Shift": "~", "Alt": "", "Alt+Shift": "`", "Alt+CapsLock": "`"},
      "Space": {"none": " ", "Alt": "\u00a0"}
    }
  }
}
