{
  "repeats": {"unflagged": 1000},
  "phantom": {"key": "LeftCtrl", "before": "AltGr", "within_ms": 1},
  "one_release_for": ["Shift"],
  "typing_modifiers": ["Shift", "AltGr"],
  "compose_lead_ms": 10,
  "compose_forwards": [
    "Space", "Period", "Comma", "Slash", "Semicolon", "Minus", "Equal", "Backslash",
    "LeftBracket", "RightBracket"
  ],
  "stand_ins": ["Process"],
  "keys": {
    "0x08": "Backspace", "0x09": "Tab", "0x0D": "Enter", "0x10": "Shift", "0x11": "Ctrl",
    "0x12": "Alt", "0x13": "Pause", "0x14": "CapsLock", "0x1B": "Escape", "0x1C": "Convert",
    "0x1D": "NonConvert", "0x20": "Space", "0x21": "PageUp", "0x22": "PageDown", "0x23": "End",
    "0x24": "Home", "0x25": "Left", "0x26": "Up", "0x27": "Right", "0x28": "Down",
    "0x2C": "PrintScreen", "0x2D": "Insert", "0x2E": "Delete", "0x30": "0", "0x31": "1",
    "0x32": "2", "0x33": "3", "0x34": "4", "0x35": "5", "0x36": "6", "0x37": "7", "0x38": "8",
    "0x39": "9", "0x41": "A", "0x42": "B", "0x43": "C", "0x44": "D", "0x45": "E", "0x46": "F",
    "0x47": "G", "0x48": "H", "0x49": "I", "0x4A": "J", "0x4B": "K", "0x4C": "L", "0x4D": "M",
    "0x4E": "N", "0x4F": "O", "0x50": "P", "0x51": "Q", "0x52": "R", "0x53": "S", "0x54": "T",
    "0x55": "U", "0x56": "V", "0x57": "W", "0x58": "X", "0x59": "Y", "0x5A": "Z",
    "0x5B": "LeftMeta", "0x5C": "RightMeta", "0x5D": "Menu", "0x60": "Pad0", "0x61": "Pad1",
    "0x62": "Pad2", "0x63": "Pad3", "0x64": "Pad4", "0x65": "Pad5", "0x66": "Pad6",
    "0x67": "Pad7", "0x68": "Pad8", "0x69": "Pad9", "0x6A": "PadMultiply", "0x6B": "PadAdd",
    "0x6D": "PadSubtract", "0x6E": "PadDecimal", "0x6F": "PadDivide", "0x70": "F1",
    "0x71": "F2", "0x72": "F3", "0x73": "F4", "0x74": "F5", "0x75": "F6", "0x76": "F7",
    "0x77": "F8", "0x78": "F9", "0x79": "F10", "0x7A": "F11", "0x7B": "F12", "0x90": "NumLock",
    "0x91": "ScrollLock", "0xA0": "LeftShift", "0xA1": "RightShift", "0xA2": "LeftCtrl",
    "0xA3": "RightCtrl", "0xA4": "LeftAlt", "0xA5": "AltGr", "0xBA": "Semicolon",
    "0xBB": "Equal", "0xBC": "Comma", "0xBD": "Minus", "0xBE": "Period", "0xBF": "Slash",
    "0xC0": "Backquote", "0xDB": "LeftBracket", "0xDC": "Backslash", "0xDD": "RightBracket",
    "0xDE": "Quote", "0xE5": "Process"
  },
  "layouts": {
    "us": {
      "A": {"none": "a", "Shift": "A", "CapsLock": "A", "CapsLock+Shift": "a"},
      "B": {"none": "b", "Shift": "B", "CapsLock": "B", "CapsLock+Shift": "b"},
      "C": {"none": "c", "Shift": "C", "CapsLock": "C", "CapsLock+Shift": "c"},
      "D": {"none": "d", "Shift": "D", "CapsLock": "D", "CapsLock+Shift": "d"},
      "E": {"none": "e", "Shift": "E", "CapsLock": "E", "CapsLock+Shift": "e"},
      "F": {"none": "f", "Shift": "F", "CapsLock": "F", "CapsLock+Shift": "f"},
      "G": {"none": "g", "Shift": "G", "CapsLock": "G", "CapsLock+Shift": "g"},
      "H": {"none": "h", "Shift": "H", "CapsLock": "H", "CapsLock+Shift": "h"},
      "I": {"none": "i", "Shift": "I", "CapsLock": "I", "CapsLock+Shift": "i"},
      "J": {"none": "j", "Shift": "J", "CapsLock": "J", "CapsLock+Shift": "j"},
      "K": {"none": "k", "Shift": "K", "CapsLock": "K", "CapsLock+Shift": "k"},
      "L": {"none": "l", "Shift": "L", "CapsLock": "L", "CapsLock+Shift": "l"},
      "M": {"none": "m", "Shift": "M", "CapsLock": "M", "CapsLock+Shift": "m"},
      "N": {"none": "n", "Shift": "N", "CapsLock": "N", "CapsLock+Shift": "n"},
      "O": {"none": "o", "Shift": "O", "CapsLock": "O", "CapsLock+Shift": "o"},
      "P": {"none": "p", "Shift": "P", "CapsLock": "P", "CapsLock+Shift": "p"},
      "Q": {"none": "q", "Shift": "Q", "CapsLock": "Q", "CapsLock+Shift": "q"},
      "R": {"none": "r", "Shift": "R", "CapsLock": "R", "CapsLock+Shift": "r"},
      "S": {"none": "s", "Shift": "S", "CapsLock": "S", "CapsLock+Shift": "s"},
      "T": {"none": "t", "Shift": "T", "CapsLock": "T", "CapsLock+Shift": "t"},
      "U": {"none": "u", "Shift": "U", "CapsLock": "U", "CapsLock+Shift": "u"},
      "V": {"none": "v", "Shift": "V", "CapsLock": "V", "CapsLock+Shift": "v"},
      "W": {"none": "w", "Shift": "W", "CapsLock": "W", "CapsLock+Shift": "w"},
      "X": {"none": "x", "Shift": "X", "CapsLock": "X", "CapsLock+Shift": "x"},
      "Y": {"none": "y", "Shift": "Y", "CapsLock": "Y", "CapsLock+Shift": "y"},
      "Z": {"none": "z", "Shift": "Z", "CapsLock": "Z", "CapsLock+Shift": "z"},
      "1": {"none": "1", "Shift": "!"},
      "2": {"none": "2", "Shift": "@"},
      "3": {"none": "3", "Shift": "#"},
      "4": {"none": "4", "Shift": "$"},
      "5": {"none": "5", "Shift": "%"},
      "6": {"none": "6", "Shift": "^"},
      "7": {"none": "7", "Shift": "&"},
      "8": {"none": "8", "Shift": "*"},
      "9": {"none": "9", "Shift": "("},
      "0": {"none": "0", "Shift": ")"},
      "Minus": {"none": "-", "Shift": "_"},
      "Equal": {"none": "=", "Shift": "+"},
      "LeftBracket": {"none": "[", "Shift": "{"},
      "RightBracket": {"none": "]", "Shift": "}"},
      "Backslash": {"none": "\\", "Shift": "|"},
      "Semicolon": {"none": ";", "Shift": ":"},
      "Quote": {"none": "'", "Shift": "\""},
      "Comma": {"none": ",", "Shift": "<"},
      "Period": {"none": ".", "Shift": ">"},
      "Slash": {"none": "/", "Shift": "?"},
      "Backquote": {"none": "`", "Shift": "~"},
      "Space": {"none": " "},
      "Pad0": {"none": "0"},
      "Pad1": {"none": "1"},
      "Pad2": {"none": "2"},
      "Pad3": {"none": "3"},
      "Pad4": {"none": "4"},
      "Pad5": {"none": "5"},
      "Pad6": {"none": "6"},
      "Pad7": {"none": "7"},
      "Pad8": {"none": "8"},
      "Pad9": {"none": "9"},
      "PadMultiply": {"none": "*"},
      "PadAdd": {"none": "+"},
      "PadSubtract": {"none": "-"},
      "PadDecimal": {"none": "."},
      "PadDivide": {"none": "/"}
    }
  }
}
